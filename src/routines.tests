import test_tabs { css }
import server/scenarios { anonymous }
import ./account { choreographer }
import ./main { play }
import ./people { invited }

with scenarios

test "the choreographer adds a routine, after being told of a mistake" with test_tabs {
  play(() => {
    tab = choreographer().open_tab("/")
    tab.click("New routine")
    tab.type("Title", "Finale")
    tab.type("Length in counts", "0")
    tab.click("Add routine")
    expect tab.is_visible("Enter a number from 1 to 4,000.")
    tab.type("Length in counts", "64")
    tab.click("Add routine")
    expect tab.texts(css("h1")) == ["Finale"] and tab.is_visible("64 counts · 8 eights")
  })
}

test "nobody else can add a routine" {
  play(() => {
    adding = Server.routines.add(Details { title: "Finale" }, 64)
    expect invited("ash", each(:dancer, :assistant)).0.send(adding) fails e
      and e.message == "Only the choreographer can do that."
    expect anonymous().send(adding) fails e and e.kind is :signed_out
  })
}
