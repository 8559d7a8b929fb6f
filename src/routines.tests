import test_tabs { css }
import server/scenarios { anonymous }
import ./account { choreographer }
import ./casting
import ./company { rehearse, with_sections }
import ./main { play }
import ./people { invited }
import ./steps

with scenarios

test "the choreographer adds a routine, after being told of a mistake" with test_tabs {
  play(() => {
    tab = choreographer().open_tab("/")
    tab.click("New routine")
    tab.type("Title", "Finale")
    tab.type("Length in counts", "0")
    tab.click("Add routine")
    expect tab.is_visible("Enter a number from 1 to 4,000.")
    tab.type("Length in counts", "64")
    tab.click("Add routine")
    expect tab.texts(css("h1")) == ["Finale"] and tab.is_visible("64 counts · 8 eights")
  })
}

test "nobody else can add a routine" {
  play(() => {
    adding = Server.routines.add(Setup { details: Details { title: "Finale" }, length: 64 })
    expect invited("ash", each(:dancer, :assistant)).0.send(adding) fails e
      and e.message == "Only the choreographer can do that."
    expect anonymous().send(adding) fails e and e.kind is :signed_out
  })
}

test "a new length is recorded as a change, and a new title isn't" with test_tabs {
  rehearse(it => {
    tab = it.cleo.open_tab("{it.page}/steps")
    for (field, text) in [
      ("Title", "Encore"), ("Length in counts", "48"), ("Length in counts", "52"),
    ] {
      tab.click("Edit routine")
      tab.type(field, text)
      expect tab.has_text(css("dialog"), "will be cut") == (text == "48")
      tab.click("Save")
    }

    expect tab.texts(css("h1")) == ["Encore"] and tab.is_visible("52 counts · 6 eights + 4 · 0:26")
    expect tab.texts(css(".changes strong")) == ["Counts 49–52", "Counts 49–64"]
    expect tab.texts(css(".changes .note")) == ["Added at the end.", "Cut from the end."]
  })
}

test "a routine's card sums up the company for staff, and their own counts for a dancer"
    with test_tabs {
  rehearse(it => {
    it.clear([it.ann], Span(1, 48))
    it.clear([it.bo], Span(9, 64))
    it.change(Span(17, 20))
    (staff, dancer) = (it.cleo.open_tab("/"), it.ann.client.open_tab("/"))
    expect staff.texts(css(".summary > *")) == ["Longest with everyone: 21–48", "2 of 2 in today"]
    expect staff.name_of(css(".track")) == "Cleared on counts 9–16, 21–48"
    expect dancer.texts(css(".summary > *"))
      == ["You're cleared on 44 of 64", "New steps", "2 gaps"]
    expect dancer.name_of(css(".track")) == "Cleared on counts 1–16, 21–48"
  })
}

test "sign-offs and changes in one routine don't touch another" {
  rehearse(it => {
    other =
      it.cleo.send(Server.routines.add(Setup { details: Details { title: "Waltz" }, length: 64 }))
    it.cleo.send(Server.casting.add(other, [it.ann.id]))
    it.clear([it.ann], Span(1, 16))
    it.cleo.send(Server.steps.change(other, Span(1, 8), ""))
    expect it.cleared(it.ann) == [Span(1, 16)]
    expect it.cleo.send(Server.progress.of_dancer(other, it.ann.id)).progress.gaps == [Span(1, 64)]
  })
}

test "a wrapped routine is put away" with test_tabs {
  rehearse(it => {
    tab = it.cleo.open_tab("{it.page}/steps")
    for target in ["Edit routine", "It's wrapped, so put it away", "Save", "Routines"] {
      tab.click(target)
    }

    expect not tab.is_visible("Finale")
    tab.click("Wrapped")
    expect tab.is_visible("Finale")
  })
}

test "a wrapped routine still has requests, answers and shots" with test_tabs {
  with_sections(it => {
    it.edit_finale((edit setup) => setup.details.is_wrapped = true)
    _ = it.ask(it.ann, Span(1, 8))
    tab = it.ash.client.open_tab("/checks")
    for target in ["Check ann on counts 1–8", "Count 3", "Clear counts 1–2, 4–8"] {
      tab.click(target)
    }

    expect tab.is_visible("Nobody is waiting.")
    tab.visit("{it.page}?needed=1")
    expect tab.texts(css(".answer, .performers .name")) == ["Counts 4–8", "ann"]
  })
}
