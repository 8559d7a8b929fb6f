// Screens and dialogs that were opened before a recut.
import calls { Edit }
import test_tabs { BrowserTab, css }
import server/scenarios { wait }
import ../share/counts
import ../share/counts { Span }
import ../share/renumbering { Recut, Splice, cutting, putting_in }
import ./company { Company, rehearse, with_sections }
import ./interruptions { Interruption }
import ./requests
import ./screens {
  Saver, cleo_opens, enter_cut, fill, shown_changes, start_again, was_recut, watch,
}
import ./sections { Section }
import ./steps

with scenarios

fn shown_recuts(tab: BrowserTab) -> List<Text> { tab.texts(css(".missed li strong")) }

fn expect_refusal(tab: BrowserTab, button: Str) {
  tab.click(button)
  expect tab.has_text(css("body"), was_recut)
  wait(2s)
}

// ## Dialogs that ask for a range

const span_dialogs = [Saver.request, Saver.take_back, Saver.change]

// The counts of what has been saved with the dialog's note.
fn saved_by(dialog: Saver, company: Company) -> List<Span> {
  Company { cleo, ann, finale, .. } = company
  noted: List<(Span, Text)> = match dialog {
    :request => cleo.send(Server.requests.waiting()).map(it => (it.span, it.note))
    :take_back => company.record(ann).rulings.map(it => (it.watched, it.note))
    :change => cleo.send(Server.steps.changes(finale)).map(it => (it.span, it.note))
    else => panic("it isn't one of `span_dialogs`")
  }

  noted.filter(it => it.1 == "Sharper").map(it => it.0)
}

test "a dialog shows a recut of its counts, is refused, and starts again with its note"
    with test_tabs {
  with_sections(it => {
    dialog = each(span_dialogs)
    tab = dialog.filled_in(it, "9", "17")
    it.recut(putting_in(8, after: 16))
    wait(3s)
    expect shown_recuts(tab) == ["Put in 8 counts after count 16"]
    expect_refusal(tab, dialog.accept)
    expect dialog.typed(tab) == ["9", "17", "Sharper"] and saved_by(dialog, it).is_empty()

    tab.click(start_again)
    expect dialog.typed(tab) == ["", "", "Sharper"] and shown_recuts(tab).is_empty()
    fill(tab, [("From count", "25"), ("To count", "32")])
    tab.click(dialog.accept)
    expect saved_by(dialog, it) == [Span(25, 32)]
  })
}

test "a dialog with only earlier counts shows nothing, and is saved" with test_tabs {
  with_sections(it => {
    dialog = each(span_dialogs)
    tab = dialog.filled_in(it, "9", "16")
    it.recut(cutting(17, 24))
    wait(3s)
    for (last, shown) in [("17", 1), ("16", 0)] {
      tab.type("To count", last)
      expect shown_recuts(tab).size == shown
    }

    tab.click(dialog.accept)
    expect saved_by(dialog, it) == [Span(9, 16)]
  })
}

test "counts that a dialog only suggested are refused too, and emptied" with test_tabs {
  with_sections(it => {
    tab = cleo_opens(it, "Change steps in Chorus")
    it.recut(cutting(1, 8))
    wait(3s)
    expect Saver.change.typed(tab) == ["33", "64", ""] and shown_recuts(tab) == ["Cut counts 1–8"]
    expect_refusal(tab, "Record the change")
    tab.click(start_again)
    expect Saver.change.typed(tab) == ["", "", ""]
  })
}

test "a reload or Back doesn't carry a dialog's counts past a recut" with test_tabs {
  with_sections(it => {
    dialog = each(span_dialogs)
    tab = dialog.filled_in(it, "33", "40")
    it.recut(cutting(1, 8))
    if each(true, false) {
      tab.reload()
    } else {
      tab.visit("/account")
      tab.back()
    }

    wait(3s)
    tab.click(dialog.opener)
    wait(3s)
    expect dialog.typed(tab)[..2] == ["", ""]
  })
}

// ## Editing the routine

test "a new length is refused after any recut, until it's started again" with test_tabs {
  with_sections(it => {
    length = each("60", "72")
    tab = cleo_opens(it, "Edit routine", [("Title", "Encore"), ("Length in counts", length)])
    it.recut(putting_in(8, after: 64))
    wait(3s)
    expect shown_recuts(tab) == ["Put in 8 counts after count 64"]
    expect_refusal(tab, "Save")
    expect tab.value("Length in counts") == length and tab.texts(css("h1")) == ["Finale"]

    tab.click(start_again)
    expect tab.value("Length in counts") == "" and tab.value("Title") == "Encore"
    tab.type("Length in counts", "64")
    tab.click("Save")
    expect it.layout() == "64: Verse 1–32, Chorus 33–64" and tab.texts(css("h1")) == ["Encore"]
  })
}

test "a new title from before a recut is saved, and doesn't put the length back" with test_tabs {
  with_sections(it => {
    tab = cleo_opens(it, "Edit routine")
    it.resize_to(56)
    wait(3s)
    tab.type("Title", "Encore")
    tab.set_network(each(:ok, :offline))  // The recut may not have reached it.
    it.recut(putting_in(8, after: 16))
    wait(3s)
    expect shown_recuts(tab).is_empty() and not tab.has_text(css("dialog"), "will be cut")
    tab.click("Save")
    tab.set_network(:ok)
    wait(10s)
    expect it.layout() == "64: Verse 1–40, Chorus 41–64" and tab.texts(css("h1")) == ["Encore"]
  })
}

// ## Editing sections

test "a section's new start is refused from the recut onward, until it's started again"
    with test_tabs {
  with_sections(it => {
    (button, chorus) = each(("Add section", "Chorus 41–56, "), ("Edit Chorus", ""))
    start = each("17", "41")
    tab = cleo_opens(it, button, [("Name", "Tag"), ("Starts at count", start)])
    it.recut(putting_in(8, after: 16))
    wait(3s)
    expect shown_recuts(tab) == ["Put in 8 counts after count 16"]
    expect_refusal(tab, "Save")
    expect tab.value("Starts at count") == start and it.layout() == "72: Verse 1–40, Chorus 41–72"

    tab.click(start_again)
    expect tab.value("Starts at count") == "" and tab.value("Name") == "Tag"
    tab.type("Starts at count", "57")
    tab.click("Save")
    expect it.layout()
      == if chorus == "" {
        "72: Verse 1–56, Tag 57–72"
      } else {
        "72: Verse 1–40, {chorus}Tag 57–72"
      }
  })
}

test "a section's new start before the recut is saved" with test_tabs {
  with_sections(it => {
    (button, expected) = each(
      ("Add section", "72: Verse 1–15, Tag 16–40, Chorus 41–72"),
      ("Edit Chorus", "72: Verse 1–15, Tag 16–72"),
    )
    tab = cleo_opens(it, button, [("Name", "Tag"), ("Starts at count", "16")])
    it.recut(putting_in(8, after: 16))
    wait(3s)
    expect shown_recuts(tab).is_empty()
    tab.click("Save")
    expect it.layout() == expected
  })
}

test "a section is renamed or removed from before a recut, and nothing moves back" with test_tabs {
  with_sections(it => {
    is_renamed = each(true, false)
    tab = if is_renamed {
      cleo_opens(it, "Edit Chorus", [("Name", "Refrain")])
    } else {
      cleo_opens(it, "Remove Chorus")
    }

    tab.set_network(each(:ok, :offline))  // The recuts may not have reached it.
    for recut in [cutting(29, 36), putting_in(4, after: 0)] { it.recut(recut) }
    it.recut(putting_in(4, after: 8))
    wait(3s)
    expect shown_recuts(tab).is_empty()
    tab.click(if is_renamed { "Save" } else { "Remove section" })
    tab.set_network(:ok)
    wait(10s)
    expect it.layout()
      == if is_renamed { "64: Verse 5–36, Refrain 37–64" } else { "64: Verse 5–64" }
  })
}

test "an edit or a removal is still stopped if someone has moved the start by hand" with test_tabs {
  with_sections(it => {
    (button, accept) = each(("Edit Chorus", "Save"), ("Remove Chorus", "Remove section"))
    tab = cleo_opens(it, button)
    if accept == "Save" { tab.type("Name", "Refrain") }
    tab.set_network(each(:ok, :offline))
    chorus = it.outline().sections[1]
    moved = Edit.of(chorus.section, Section { ..chorus.section, first: 25 })
    _ = it.cleo.send(Server.sections.update(it.finale, chorus.id, moved, none))
    it.recut(putting_in(4, after: 16))
    wait(3s)
    tab.click(accept)
    tab.set_network(:ok)
    wait(10s)
    expect it.layout() == "68: Verse 1–28, Chorus 29–68"
  })
}

test "a section's new steps are refused after a recut, and start again with their note"
    with test_tabs {
  with_sections(it => {
    it.clear([it.ann], Span(1, 64))
    tab = cleo_opens(it, "Edit Chorus", [("The steps", "Double pirouette")])
    tab.click("The steps changed")
    tab.type("What changed", "Sharper")
    it.recut(putting_in(8, after: 40))
    it.recut(cutting(1, 8))
    wait(3s)
    expect shown_recuts(tab) == ["Cut counts 1–8", "Put in 8 counts after count 40"]
    expect_refusal(tab, "Save")
    expect Saver.change.typed(tab) == ["33", "64", "Sharper"]

    tab.click(start_again)
    expect Saver.change.typed(tab) == ["", "", "Sharper"]
    expect tab.value("Starts at count") == "25" and tab.value("The steps") == "Double pirouette"
    fill(tab, [("From count", "57"), ("To count", "64")])
    tab.click("Save")
    expect saved_by(:change, it) == [Span(57, 64)]
    expect it.layout() == "64: Verse 1–24, Chorus 25–64"
  })
}

test "a section's dialog stays as typed when a recut removes the section" with test_tabs {
  with_sections(it => {
    tab = cleo_opens(it, "Edit Chorus", [("Starts at count", "41")])
    it.recut(cutting(33, 64))
    wait(3s)
    expect shown_recuts(tab) == ["Cut counts 33–64"] and tab.value("Starts at count") == "41"
    tab.click("Save")
    expect tab.is_visible("That section has been removed.") and it.layout() == "32: Verse 1–32"
  })
}

// ## Recutting

test "a second recut is refused wherever it is, until it's started again" with test_tabs {
  with_sections(it => {
    tab = cleo_opens(it, "Recut")
    enter_cut(tab, "1", "8")
    tab.type("Note", "Shorter intro")
    it.recut(cutting(61, 64))
    wait(3s)
    expect shown_recuts(tab) == ["Cut counts 61–64"] and tab.count(css(".preview")) == 0
    expect_refusal(tab, "Save the recut")

    tab.click(start_again)
    expect ["From count", "To count", "Note"].map(field => tab.value(field))
      == ["", "", "Shorter intro"]
    enter_cut(tab, "1", "4")
    tab.click("Save the recut")
    expect it.layout() == "56: Verse 1–28, Chorus 29–56"
  })
}

test "two recuts that leave the length as it was still stop everything but a new name"
    with test_tabs {
  with_sections(it => {
    it.clear([it.ann], Span(1, 64))
    var late = span_dialogs.map(dialog => (dialog.filled_in(it, "33", "40"), Text(dialog.accept)))
    late.push((cleo_opens(it, "Add section", [("Name", "Tag"), ("Starts at count", "49")]), "Save"))
    late.push((cleo_opens(it, "Edit routine", [("Length in counts", "60")]), "Save"))
    cutter = cleo_opens(it, "Recut")
    enter_cut(cutter, "61", "64")
    late.push((cutter, "Save the recut"))
    renaming = cleo_opens(it, "Edit Chorus", [("Name", "Refrain")])

    for recut in [cutting(1, 8), putting_in(8, after: 56)] { it.recut(recut) }
    wait(3s)
    headings: List<Text> = ["Put in 8 counts after count 56", "Cut counts 1–8"]
    for (tab, button) in late {
      expect shown_recuts(tab) == headings
      expect_refusal(tab, button)
    }

    renaming.click("Save")
    expect it.layout() == "64: Verse 1–24, Refrain 25–64" and it.cleared(it.ann) == [Span(1, 56)]
    expect it.cleo.send(Server.requests.waiting()).is_empty() and shown_changes(it) == headings
  })
}

// ## Sign-offs and answers

test "of three open screens, those that name a renumbered count have to start again"
    with test_tabs {
  with_sections(it => {
    answer = it.ash.client.open_tab("/checks/{it.ask(it.ann, Span(33, 48))}")
    anns = it.ash.client.open_tab("{it.page}/sign-off?dancer={it.ann.id}&from=1&to=16")
    bos = watch(it, it.bo, Span(9, 24), is_typed_in: true, note: "Sharper")
    it.recut(putting_in(8, after: 16))
    wait(3s)
    expect anns.count(css(".missed")) == 0
    anns.click("Clear counts 1–16")

    for is_reloaded in [false, true] {
      if is_reloaded { bos.reload() }
      expect shown_recuts(bos) == ["Put in 8 counts after count 16"]
      expect not bos.has_text(css("body"), "You had typed")
      expect_refusal(bos, "Clear counts 9–24")
    }

    bos.click("Phrase 3, counts 17–24")
    expect_refusal(bos, "Clear counts 9–16")
    bos.click(start_again)
    expect ["From count", "To count", "Note"].map(field => bos.value(field)) == ["", "", "Sharper"]
    fill(bos, [("From count", "17"), ("To count", "32")])
    expect bos.is_visible("Clear counts 17–32")
    bos.type("From count", "25")
    bos.click("Clear counts 25–32")
    expect not bos.has_text(css("body"), "You had typed")
    expect it.cleared(it.bo) == [Span(25, 32)] and it.record(it.bo).rulings[0].note == "Sharper"

    wait(3s)
    expect answer.texts(css("h1")) == ["ann, counts 33–48"] and shown_recuts(answer).size == 1
    expect_refusal(answer, "Clear counts 33–48")
    expect it.cleo.send(Server.requests.waiting()).size == 1
    answer.click(start_again)
    expect answer.texts(css("h1")) == ["ann, counts 41–56"]
    answer.click("Clear counts 41–56")
    expect it.cleared(it.ann) == [Span(1, 16), Span(41, 56)]
  })
}

test "a screen keeps its old numbers and ticks, even past the end or through a reload"
    with test_tabs {
  set_time_limit(2m)
  with_sections(it => {
    tab = watch(it, it.ann, Span(49, 64), note: "Sharper")
    tab.click("Count 49")
    each(Interruption.nothing, Interruption.reload, Interruption.back).befall(it, tab, () => {
      it.recut(each(cutting(1, 8), cutting(57, 64)))
      wait(3s)
    })

    wait(3s)
    expect tab.count(css(".count")) == 16 and tab.texts(css(".count.not-cleared")) == ["49"]
    expect tab.value("Note") == "Sharper" and shown_recuts(tab).size == 1
    expect_refusal(tab, "Clear counts 50–64")
    expect it.record(it.ann).rulings.is_empty()

    tab.click(start_again)
    tab.reload()
    expect tab.value("Note") == "Sharper" and tab.count(css(".missed, .count.not-cleared")) == 0
    expect not tab.has_text(css("body"), "64")
  })
}

test "counts from a tab that was closed before a recut aren't put back in a new one"
    with test_tabs {
  with_sections(it => {
    (path, opener, field, note) = each(
      ("sign-off", "", "To count", "Note"),
      ("steps", "Change steps", "To count", "What changed"),
      ("steps", "Recut", "After count", "Note"),
      ("steps", "Add section", "Starts at count", "The steps"),
      ("steps", "Edit Verse", "Starts at count", "The steps"),
      ("steps", "Edit routine", "Length in counts", "Title"),
    )
    tab = it.cleo.open_tab("{it.page}/{path}")
    if opener != "" { tab.click(opener) }
    fill(tab, [(field, "40"), (note, "Sharper")])
    wait(3s)
    tab.close()
    it.recut(each(putting_in(8, after: 16), cutting(1, 8)))
    if each(true, false) { it.recut(putting_in(8, after: 56)) }

    again = it.cleo.open_tab("{it.page}/{path}")
    wait(3s)
    if opener != "" { again.click(opener) }
    wait(3s)
    expect again.value(field) != "40"
  })
}

test "catching up with a change or a take-back is no way around a recut" with test_tabs {
  with_sections(it => {
    tab = watch(it, it.ann, Span(9, 24), note: "Sharper")
    tab.click("Count 9")
    it.change(Span(9, 12))
    it.take_back(it.ann, Span(13, 20))
    it.recut(putting_in(8, after: 16))
    wait(3s)
    expect tab.texts(css(".missed button")) == [start_again]
    expect tab.texts(css(".missed li :is(strong, .moved)")) == [
      "Put in 8 counts after count 16",
      "Counts 9–12",
      "ann, counts 13–20",
      "Now counts 13–16, 25–28",
    ]
  })
}

test "an answer follows a shorter length, and a recut after that stops nothing" with test_tabs {
  with_sections(it => {
    tab = it.ash.client.open_tab("/checks/{it.ask(it.ann, Span(33, 64))}")
    it.resize_to(48)
    wait(3s)
    it.recut(putting_in(8, after: 48))
    wait(3s)
    tab.click("Clear counts 33–48")
    expect it.cleared(it.ann) == [Span(33, 48)]
  })
}

test "an answer whose counts are all cut shows the recut and its note" with test_tabs {
  with_sections(it => {
    id = it.ask(it.ann, Span(33, 40))
    tab = it.ash.client.open_tab("/checks/{id}")
    tab.type("Note", "Sharper")
    it.recut(putting_in(8, after: 0))
    if each(true, false) {
      it.ann.client.send(Server.requests.cancel(id))
      wait(3s)
      expect tab.is_visible("This request has been answered or canceled.")
      return
    }

    it.recut(cutting(41, 48))
    wait(3s)
    expect shown_recuts(tab) == ["Cut counts 41–48", "Put in 8 counts at the start"]
    expect tab.value("Your note, which wasn't saved") == "Sharper"
  })
}

// ## A gap's Sign off link

type Route = closed_tab | cancel_and_back | offline

// Ash is on Ann's page, where he has `link`. He gets to its screen after `meanwhile`.
fn follow_late(company: Company, link: Str, route: Route, meanwhile: fn()) -> BrowserTab {
  var tab = company.ash.client.open_tab("{company.page}/dancers/{company.ann.id}")
  if route is :offline {
    tab.set_network(:offline)
  } else {
    tab.click(link)
    tab.type("Note", "Sharper")
  }

  wait(3s)
  address = tab.address()
  if route is :closed_tab { tab.close() }
  meanwhile()
  wait(3s)
  match route {
    :closed_tab => tab = company.ash.client.open_tab(address)
    :cancel_and_back => {
      tab.click("Cancel")
      tab.back()
    }
    :offline => {
      tab.click(link)
      tab.set_network(:ok)
    }
  }

  wait(10s)
  tab
}

test "a gap's link from before a recut suggests no counts" with test_tabs {
  with_sections(it => {
    for span in [Span(1, 32), Span(41, 64)] { it.clear([it.ann], span) }
    tab = follow_late(it, "Sign off counts 33–40", each(Route.all), () => {
      it.recut(putting_in(8, after: 32))
    })

    expect (tab.value("From count"), tab.value("To count")) == ("", "")
    expect tab.is_disabled("Clear nothing yet")
    expect it.cleared(it.ann) == [Span(1, 32), Span(49, 72)]
    fill(tab, [("From count", "41"), ("To count", "48")])
    tab.click("Clear counts 41–48")
    expect it.cleared(it.ann) == [Span(1, 32), Span(41, 72)]
  })
}

test "a gap's link from after a recut is saved in one press" with test_tabs {
  with_sections(it => {
    for span in [Span(1, 32), Span(41, 64)] { it.clear([it.ann], span) }
    it.recut(putting_in(8, after: 32))
    tab = it.ash.client.open_tab("{it.page}/dancers/{it.ann.id}")
    tab.click("Sign off counts 33–48")
    expect tab.count(css(".missed")) == 0
    tab.click("Clear counts 33–48")
    expect it.cleared(it.ann) == [Span(1, 72)]
  })
}

// People keep these addresses, so this one is written out.
test "a gap's address still suggests its counts after a change, and a recut beyond them"
    with test_tabs {
  with_sections(it => {
    it.clear([it.ann], Span(25, 64))
    it.recut(cutting(1, 8))
    at = it.cleo.send(Server.steps.changes(it.finale))[0].at.ms()
    address: Text = "{it.page}/sign-off?dancer={it.ann.id}&from=1&to=16&revision=1&at={at}"
    sheet = it.ash.client.open_tab("{it.page}/dancers/{it.ann.id}")
    expect sheet.attribute("Sign off counts 1–16", "href") == address
    it.change(Span(5, 8))
    it.recut(putting_in(8, after: 32))

    tab = it.ash.client.open_tab(address)
    expect tab.count(css(".missed")) == 0
    tab.click("Clear counts 1–16")
    expect it.cleared(it.ann) == [Span(1, 32), Span(41, 64)]
  })
}

test "an address that doesn't say how its counts were numbered is taken to be from before any recut"
    with test_tabs {
  rehearse(it => {
    it.recut(putting_in(8, after: 32))
    (query, expected) = each(("to=32", "32"), ("to=33", ""), ("to=32&revision=2", ""))
    tab = it.ash.client.open_tab("{it.page}/sign-off?dancer={it.ann.id}&from=1&{query}")
    expect tab.value("To count") == expected
  })
}

test "a fresh link suggests its counts, even if a late one to the same numbers didn't"
    with test_tabs {
  rehearse(it => {
    for recut in [cutting(1, 8), putting_in(8, after: 56)] { it.recut(recut) }
    tab = it.ash.client.open_tab("{it.page}/sign-off?dancer={it.ann.id}&from=1&to=64")
    expect tab.value("To count") == ""
    tab.visit("{it.page}/dancers/{it.ann.id}")
    tab.click("Sign off counts 1–64")
    expect tab.is_visible("Clear counts 1–64")
  })
}

type EarlyCount = Int where 1 <= it <= 12

test "however late a gap's link is followed, it clears that gap's steps or none" (
  ends: (EarlyCount, EarlyCount),
  edits: [(Splice, EarlyCount); 2],
  route: Route,
) with test_tabs {
  set_time_limit(5m)
  rehearse(it => {
    gap = Span(min(ends.0, ends.1), max(ends.0, ends.1))
    it.resize_to(16)
    it.recut(cutting(16, 16))
    it.clear([it.ann], Span(1, 15))
    it.take_back(it.ann, gap)

    // Each count has the number that its steps had on Ann's page, or 0 if they're new.
    var steps = List.filled_by(15, i => i + 1)
    for (splice, count) in edits {
      if splice is :cut { _ = steps.remove(count - 1) } else { steps.insert(count - 1, 0) }
    }

    tab = follow_late(it, "Sign off {counts.describe([gap])}", route, () => {
      for (splice, count) in edits { it.recut(Recut { splice, span: Span(count, count) }) }
    })

    if tab.is_enabled(css(".sign-off .primary")) { tab.click(css(".sign-off .primary")) }
    is_in_place = edits.all(((_, count)) => count > gap.last)
    expect it.cleared(it.ann)
      == counts.spans_of(steps.map(was => was != 0 and (is_in_place or not gap.has(was))))
  })
}
