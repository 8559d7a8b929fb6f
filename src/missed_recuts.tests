// Screens and dialogs that were opened before a recut.
import test_tabs { BrowserTab, css }
import server/scenarios { wait }
import ../share/counts { Span }
import ../share/renumbering { cutting, putting_in }
import ./company { Company }
import ./recuts { layout, was_recut, with_sections }
import ./requests
import ./routines { resize_to }
import ./steps

with scenarios

const start_again = "Start again with the new numbers"

fn fill(tab: BrowserTab, entries: [(Str, Str)]) {
  for (field, text) in entries { tab.type(field, text) }
}

fn shown_recuts(tab: BrowserTab) -> List<Text> { tab.texts(css(".missed li strong")) }

fn expect_refusal(tab: BrowserTab, button: Str) {
  tab.click(button)
  expect tab.has_text(css("body"), was_recut)
  wait(2s)
}

// ## Dialogs that ask for a range

table Purpose | opener: Str           | note: Str                | accept: Str {
  request     | "Ask to be checked"   | "Note for the assistant" | "Send request"
  take_back   | "Take back clearance" | "Why"                    | "Take it back"
  change      | "Change steps"        | "What changed"           | "Record the change"
}

fn Purpose.filled_in(self, company: Company, first: Str, last: Str) -> BrowserTab {
  tab = match self {
    :request => company.bo.client.open_tab(company.page)
    :take_back => company.ash.client.open_tab("{company.page}/dancers/{company.ann.id}")
    :change => company.cleo.open_tab("{company.page}/steps")
  }

  tab.click(@opener)
  fill(tab, [("From count", first), ("To count", last), (@note, "The turn")])
  tab
}

fn Purpose.entries(self, tab: BrowserTab) -> List<Text> {
  ["From count", "To count", @note].map(field => tab.value(field))
}

// The counts of what has been saved with the dialog's note.
fn Purpose.saved(self, company: Company) -> List<Span> {
  Company { cleo, ann, finale, .. } = company
  noted: List<(Span, Text)> = match self {
    :request => cleo.send(Server.requests.waiting()).map(it => (it.span, it.note))
    :take_back => company.record(ann).rulings.map(it => (it.watched, it.note))
    :change => cleo.send(Server.steps.changes(finale)).map(it => (it.span, it.note))
  }

  noted.filter(it => it.1 == "The turn").map(it => it.0)
}

test "a dialog shows a recut of its counts, is refused, and starts again with its note"
    with test_tabs {
  with_sections(it => {
    purpose = each(Purpose.all)
    tab = purpose.filled_in(it, "9", "17")
    it.recut(putting_in(8, after: 16))
    wait(3s)
    expect shown_recuts(tab) == ["Put in 8 counts after count 16"]
    expect_refusal(tab, purpose.accept)
    expect purpose.entries(tab) == ["9", "17", "The turn"] and purpose.saved(it).is_empty()

    tab.click(start_again)
    expect purpose.entries(tab) == ["", "", "The turn"] and shown_recuts(tab).is_empty()
    fill(tab, [("From count", "25"), ("To count", "32")])
    tab.click(purpose.accept)
    expect purpose.saved(it) == [Span(25, 32)]
  })
}

test "a dialog with only earlier counts shows nothing, and is saved" with test_tabs {
  with_sections(it => {
    purpose = each(Purpose.all)
    tab = purpose.filled_in(it, "9", "16")
    it.recut(cutting(17, 24))
    wait(3s)
    for (last, shown) in [("17", 1), ("16", 0)] {
      tab.type("To count", last)
      expect shown_recuts(tab).size == shown
    }

    tab.click(purpose.accept)
    expect purpose.saved(it) == [Span(9, 16)]
  })
}

test "counts that a dialog only suggested are refused too, and emptied" with test_tabs {
  with_sections(it => {
    tab = it.cleo.open_tab("{it.page}/steps")
    tab.click("Change steps in Chorus")
    it.recut(cutting(1, 8))
    wait(3s)
    expect Purpose.change.entries(tab) == ["33", "64", ""]
      and shown_recuts(tab) == ["Cut counts 1–8"]
    expect_refusal(tab, "Record the change")
    tab.click(start_again)
    expect Purpose.change.entries(tab) == ["", "", ""]
  })
}

test "a reload or Back doesn't carry a dialog's counts past a recut" with test_tabs {
  with_sections(it => {
    purpose = each(Purpose.all)
    tab = purpose.filled_in(it, "33", "40")
    it.recut(cutting(1, 8))
    if each(true, false) {
      tab.reload()
    } else {
      tab.visit("/account")
      tab.back()
    }

    wait(3s)
    tab.click(purpose.opener)
    wait(3s)
    expect purpose.entries(tab)[..2] == ["", ""]
  })
}

// ## Editing the routine

fn cleo_opens(company: Company, button: Str, entries: [(Str, Str)]) -> BrowserTab {
  tab = company.cleo.open_tab("{company.page}/steps")
  tab.click(button)
  fill(tab, entries)
  tab
}

test "a new length is refused after any recut, until it's started again" with test_tabs {
  with_sections(it => {
    length = each("60", "72")
    tab = cleo_opens(it, "Edit routine", [("Title", "Encore"), ("Length in counts", length)])
    it.recut(putting_in(8, after: 64))
    wait(3s)
    expect shown_recuts(tab) == ["Put in 8 counts after count 64"]
    expect_refusal(tab, "Save")
    expect tab.value("Length in counts") == length and tab.texts(css("h1")) == ["Finale"]

    tab.click(start_again)
    expect tab.value("Length in counts") == "" and tab.value("Title") == "Encore"
    tab.type("Length in counts", "64")
    tab.click("Save")
    expect layout(it) == "64: Verse 1–32, Chorus 33–64" and tab.texts(css("h1")) == ["Encore"]
  })
}

test "a new title from before a recut is saved, and doesn't put the length back" with test_tabs {
  with_sections(it => {
    tab = cleo_opens(it, "Edit routine", [])
    resize_to(it, 56)
    wait(3s)
    tab.type("Title", "Encore")
    tab.set_network(each(:ok, :offline))  // The recut may not have reached it.
    it.recut(putting_in(8, after: 16))
    wait(3s)
    expect shown_recuts(tab).is_empty() and not tab.has_text(css("dialog"), "will be cut")
    tab.click("Save")
    tab.set_network(:ok)
    wait(10s)
    expect layout(it) == "64: Verse 1–40, Chorus 41–64" and tab.texts(css("h1")) == ["Encore"]
  })
}
