import test_tabs { css }
import server/scenarios { wait }
import ./company { rehearse }
import ./routines { resize_to }
import ./sections { Section }
import ./requests

with scenarios

test "the choreographer records changes, and the cast reads them newest first" with test_tabs {
  rehearse(it => {
    it.cleo.send(Server.steps.change(it.finale, Span(5, 5), "Clap"))
    tab = it.cleo.open_tab("{it.page}/steps")
    tab.click("Change steps")
    tab.type("From count", "57")
    tab.type("What changed", "Kick, and not a turn")
    for (last, mistake) in [
      ("56", "The last count can't come before the first."),
      ("65", "Finale ends at count 64."),
    ] {
      tab.type("To count", last)
      tab.click("Record the change")
      expect tab.has_text(css("dialog"), mistake)
    }

    tab.type("To count", "64")
    tab.click("Record the change")
    dancer = it.ann.client.open_tab("{it.page}/steps")
    expect dancer.texts(css(".changes strong")) == ["Counts 57–64", "Count 5"]
    expect dancer.is_visible("Kick, and not a turn") and not dancer.is_visible("Change steps")
  })
}

test "nobody else can change the steps" {
  rehearse(it => {
    for caller in [it.ash.client, it.ann.client] {
      expect caller.send(Server.steps.change(it.finale, Span(1, 8), "")) fails e
        and e.kind is :forbidden
    }
  })
}

test "a change is recorded for the counts that its dialog opened with" with test_tabs {
  rehearse(it => {
    it.cleo.send(Server.sections.add(it.finale, Section { name: "Verse", first: 1, steps: "" }))
    tab = it.cleo.open_tab("{it.page}/steps")
    tab.click("Change steps in Verse")
    tab.type("What changed", "New arms")
    it.cleo.send(Server.sections.add(it.finale, Section { name: "Chorus", first: 33, steps: "" }))
    wait(3s)
    tab.click("Record the change")
    expect it.cleo.send(Server.steps.changes(it.finale)).map(shown => shown.span) == [Span(1, 64)]
  })
}

type Meanwhile = new_section | new_length | sign_off | request | change

test "nothing that happens elsewhere alters the counts in an open dialog" with test_tabs {
  rehearse(it => {
    it.cleo.send(Server.sections.add(it.finale, Section { name: "Verse", first: 1, steps: "" }))
    it.clear([it.ann], Span(49, 64))
    (tab, button, last) = if each(true, false) {
      (it.cleo.open_tab("{it.page}/steps"), "Change steps in Verse", "64")
    } else {
      (it.ann.client.open_tab("{it.page}/dancers/{it.ann.id}"), "Ask for counts 1–48", "48")
    }

    tab.click(button)
    match each(Meanwhile.all) {
      :new_section =>
        it.cleo.send(Server.sections.add(it.finale, Section { name: "Bows", first: 33, steps: "" }))
      :new_length => resize_to(it, each(40, 72))
      :sign_off => it.clear([it.ann], Span(33, 48))
      :request => it.ann.client.send(Server.requests.ask(it.finale, Span(1, 8), ""))
      :change => it.change(Span(49, 56))
    }

    wait(3s)
    expect (tab.value("From count"), tab.value("To count")) == ("1", last)
  })
}
