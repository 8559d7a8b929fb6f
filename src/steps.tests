import calls { Seen }
import test_tabs { css }
import server/scenarios { wait }
import ./company { rehearse }
import ./requests
import ./sections { Section }

with scenarios

test "the choreographer records changes, and the cast reads them newest first" with test_tabs {
  rehearse(it => {
    it.cleo.send(Server.steps.change(it.finale, Span(5, 5), "Clap"))
    tab = it.cleo.open_tab("{it.page}/steps")
    tab.click("Change steps")
    tab.type("From count", "57")
    tab.type("What changed", "Kick, and not a turn")
    for (last, mistake) in [
      ("56", "The last count can't come before the first."),
      ("65", "Finale ends at count 64."),
    ] {
      tab.type("To count", last)
      tab.click("Record the change")
      expect tab.has_text(css("dialog"), mistake)
    }

    tab.type("To count", "64")
    tab.click("Record the change")
    dancer = it.ann.client.open_tab("{it.page}/steps")
    expect dancer.texts(css(".changes strong")) == ["Counts 57–64", "Count 5"]
    expect dancer.is_visible("Kick, and not a turn") and not dancer.is_visible("Change steps")
  })
}

test "nobody else can change the steps" {
  rehearse(it => {
    for caller in [it.ash.client, it.ann.client] {
      expect caller.send(Server.steps.change(it.finale, Span(1, 8), "")) fails e
        and e.kind is :forbidden
    }
  })
}

test "a change is recorded for the counts that its dialog opened with" with test_tabs {
  rehearse(it => {
    it.add_section("Verse", 1)
    tab = it.cleo.open_tab("{it.page}/steps")
    tab.click("Change steps in Verse")
    tab.type("What changed", "New arms")
    it.add_section("Chorus", 33)
    wait(3s)
    tab.click("Record the change")
    expect it.cleo.send(Server.steps.changes(it.finale)).map(shown => shown.span) == [Span(1, 64)]
  })
}

type Meanwhile = new_section | no_section | new_length | sign_off | take_back | request | change

test "nothing that happens elsewhere closes an open dialog, or alters what's in it" with test_tabs {
  set_time_limit(2m)
  rehearse(it => {
    verse = Section { name: "Verse", first: 9, steps: "" }
    it.cleo.send(Server.sections.add(it.finale, verse))
    for span in [Span(1, 8), Span(49, 64)] { it.clear([it.ann], span) }
    (tab, button, note, last) = if each(true, false) {
      (it.cleo.open_tab("{it.page}/steps"), "Change steps in Verse", "What changed", "64")
    } else {
      sheet = it.ann.client.open_tab("{it.page}/dancers/{it.ann.id}")
      (sheet, "Ask for counts 9–48", "Note for the assistant", "48")
    }

    tab.click(button)
    tab.type(note, "The turn")
    match each(Meanwhile.all) {
      :new_section => it.add_section("Bows", 33)
      :no_section => {
        id = it.outline().sections[0].id
        it.cleo.send(Server.sections.remove(it.finale, id, Seen.of(verse)))
      }
      :new_length => it.resize_to(each(8, 40, 72))
      :sign_off => it.clear([it.ann], each(Span(33, 48), Span(9, 16), Span(17, 24), Span(9, 48)))
      :take_back => it.take_back(it.ann, Span(8, 8))
      :request => it.ann.client.send(Server.requests.ask(it.finale, Span(9, each(16, 48)), ""))
      :change => it.change(each(Span(49, 56), Span(1, 8)))
    }

    wait(3s)
    expect tab.count(css("dialog[open]")) == 1
    expect ["From count", "To count", note].map(field => tab.value(field))
      == ["9", last, "The turn"]
  })
}
