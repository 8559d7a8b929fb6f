// Cleo starts a dialog again after a recut, and someone else has saved an edit of the same thing.
import calls { Edit }
import test_tabs { BrowserTab, css }
import server/scenarios { wait }
import ../share/counts { Span }
import ../share/renumbering { cutting }
import ./company { Company }
import ./recuts { layout, with_sections }
import ./routines { Outline, Setup }
import ./sections { Section }

with scenarios

const start_again = "Start again with the new numbers"

fn finale(company: Company) -> Outline { company.cleo.send(Server.routines.one(company.finale)) }
fn chorus(company: Company) -> Section { finale(company).sections[1].section }

fn edit_chorus(company: Company, alter: fn(edit Section)) {
  (shown, was) = (finale(company), chorus(company))
  var now = copy was
  alter(edit now)
  _ = company.cleo.send(
    Server.sections.update(
      shown.id,
      shown.sections[1].id,
      Edit.of(was, now),
      some(:wording),
      shown.revision,
    )
  )
}

fn edit_finale(company: Company, alter: fn(edit Setup)) {
  shown = finale(company)
  was = Setup { details: shown.details, length: shown.length }
  var now = copy was
  alter(edit now)
  _ = company.cleo.send(Server.routines.update(shown.id, Edit.of(was, now), shown.revision))
}

test "starting again doesn't replace someone else's description without asking" with test_tabs {
  with_sections(it => {
    it.clear([it.ann], Span(1, 64))
    tab = it.cleo.open_tab("{it.page}/steps")
    tab.click("Edit Chorus")
    tab.type("The steps", "Double pirouette")
    tab.click("The steps changed")
    edit_chorus(it, (edit section) => section.steps = "No lift, kneel instead")
    it.recut(cutting(1, 8))
    wait(3s)
    tab.click(start_again)
    for (field, text) in [("From count", "25"), ("To count", "56")] { tab.type(field, text) }
    tab.click("Save")
    expect chorus(it).steps == "No lift, kneel instead" and it.cleared(it.ann) == [Span(1, 56)]
    expect tab.has_text(css("dialog"), "No lift, kneel instead") and tab.is_visible("Use theirs")

    wait(2s)
    for target in ["Keep mine", "Save"] { tab.click(target) }
    expect layout(it) == "56: Verse 1–24, Chorus 25–56" and chorus(it).steps == "Double pirouette"
    expect it.cleared(it.ann) == [Span(1, 24)]
  })
}

test "starting again asks about someone else's tempo just if one was typed" with test_tabs {
  with_sections(it => {
    is_typed = each(true, false)
    tab = it.cleo.open_tab("{it.page}/steps")
    tab.click("Edit routine")
    tab.type("Length in counts", "72")
    if is_typed { tab.type("Counts a minute", "90") }
    edit_finale(it, (edit setup) => setup.details.tempo = 100)
    it.recut(cutting(1, 8))
    wait(3s)
    tab.click(start_again)
    tab.type("Length in counts", "64")
    tab.click("Save")
    expect finale(it).details.tempo == 100 and finale(it).length == if is_typed { 56 } else { 64 }
    expect tab.count(css("button", text: "Keep mine")) == if is_typed { 1 } else { 0 }
  })
}
