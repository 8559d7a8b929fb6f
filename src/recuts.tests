import tasks
import test_tabs { BrowserTab, css }
import server/scenarios { kill, start, wait }
import ../share/counts { Span }
import ../share/renumbering { cutting, putting_in }
import ./casting
import ./company { Company, at_revision, passing, rehearse, with_sections }
import ./requests
import ./screens { cleo_opens, enter_cut, fill, shown_changes, was_recut }
import ./sign_offs { SignOff }
import ./steps
import ./take_backs

with scenarios

test "clearance and sections move along when counts are put in, and stay there after a restart" {
  with_sections(it => {
    it.clear([it.ann], Span(1, 64))
    it.take_back(it.ann, Span(41, 44))
    it.clear([it.bo], Span(9, 40))
    it.recut(putting_in(8, after: 16))
    for _ in 0..2 {
      expect it.layout() == "72: Verse 1–40, Chorus 41–72"
      expect it.cleared(it.ann) == [Span(1, 16), Span(25, 48), Span(53, 72)]
      expect it.cleared(it.bo) == [Span(9, 16), Span(25, 48)] and it.shot_for_two() == Span(25, 48)
      kill()
      start([])
    }
  })
}

test "a cut moves shading, and the clearance of someone who is out of the cast" {
  with_sections(it => {
    it.clear([it.ann], Span(1, 64))
    it.change(Span(45, 48))
    for span in [Span(1, 28), Span(37, 44)] { it.clear([it.bo], span) }
    it.cleo.send(Server.casting.remove(it.finale, it.bo.id))
    it.recut(cutting(29, 36))
    expect it.layout() == "56: Verse 1–28, Chorus 29–56"
    expect it.cleared(it.ann) == [Span(1, 36), Span(41, 56)]
    expect it.record(it.ann).progress.changed == [Span(37, 40)]

    it.cleo.send(Server.casting.add(it.finale, [it.bo.id]))
    expect it.shot_for_two() == Span(1, 36)
    it.recut(putting_in(8, after: 28))
    expect it.layout() == "64: Verse 1–36, Chorus 37–64"
    expect it.cleared(it.ann) == [Span(1, 28), Span(37, 44), Span(49, 64)]
  })
}

test "a section goes with its last count, and counts at the start belong to none" {
  with_sections(it => {
    it.add_section("Tag", 57)
    it.clear([it.ann], Span(33, 40))
    it.recut(cutting(29, 58))
    expect it.layout() == "34: Verse 1–28, Tag 29–34" and it.cleared(it.ann).is_empty()
    it.recut(putting_in(4, after: 0))
    expect it.layout() == "38: Verse 5–32, Tag 33–38"
  })
}

test "a recut removes a hidden section, and brings back no clearance from past the end" {
  with_sections(it => {
    it.clear([it.ann], Span(1, 64))
    it.resize_to(32)
    (recut, cleared) = each((putting_in(8, after: 32), Span(1, 32)), (cutting(1, 8), Span(1, 24)))
    it.recut(recut)
    it.resize_to(80)
    expect it.layout() == "80: Verse 1–80" and it.cleared(it.ann) == [cleared]
  })
}

test "only a choreographer recuts, inside the routine, and leaves 1 to 4,000 counts" {
  with_sections(it => {
    for caller in [it.ash.client, it.ann.client] {
      for recut in [putting_in(8, after: 16), cutting(1, 8)] {
        expect caller.send(Server.recuts.make(it.finale, recut, "", at_revision(0))) fails e
          and e.kind is :forbidden
      }
    }

    for (recut, message) in [
      (cutting(1, 64), "A recut has to leave 1 to 4,000 counts."),
      (cutting(60, 65), "Finale ends at count 64."),
      (putting_in(8, after: 65), "Finale ends at count 64."),
      (putting_in(3_937, after: 1), "A recut has to leave 1 to 4,000 counts."),
    ] {
      expect it.recut(recut) fails e and e.message == message
    }

    expect it.layout() == "64: Verse 1–32, Chorus 33–64" and it.revision() == 0
    it.recut(putting_in(3_936, after: 1))
    expect it.layout() == "4000: Verse 1–3968, Chorus 3969–4000"
    it.recut(cutting(1, 3_999))
    expect it.layout() == "1: Chorus 1"
  })
}

test "a recut is refused from a screen that has missed another, wherever that was" {
  with_sections(it => {
    it.change(Span(1, 8))
    it.cleo.send(Server.recuts.make(it.finale, putting_in(8, after: 64), "", at_revision(0)))
    expect it.cleo.send(
      Server.recuts.make(it.finale, cutting(1, 8), "", at_revision(each(0, 1)))
    ) fails e and e.message == was_recut
    expect it.layout() == "72: Verse 1–32, Chorus 33–72"
  })
}

// ## The dialog

fn enter_new_counts(tab: BrowserTab, amount: Str, after: Str) {
  tab.type("How many counts", amount)
  tab.type("After count", after)
}

fn preview(tab: BrowserTab) -> List<Text> { tab.texts(css(".preview > *")) }

test "the dialog says which counts will move, and then puts the new ones in" with test_tabs {
  with_sections(it => {
    tab = cleo_opens(it, "Recut")
    for (after, moves) in [
      ("0", "Counts 1–64 become 9–72."),
      ("63", "Count 64 becomes 72."),
      ("64", "No counts move."),
    ] {
      enter_new_counts(tab, "8", after)
      expect preview(tab)[0] == moves
    }

    tab.type("After count", "16")
    tab.type("Note", "Longer intro")
    expect preview(tab) == [
      "Counts 17–64 become 25–72.",
      "Nobody will be cleared on the new counts 17–24. Other clearance moves with its steps.",
      "Finale will have 72 counts.",
    ]
    tab.set_network(each(:ok, :lost_reply(1)))
    tab.click("Save the recut")
    wait(40s)
    expect tab.count(css("dialog[open]")) == 0 and it.layout() == "72: Verse 1–40, Chorus 41–72"
    expect tab.texts(css(".changes :is(strong, .note)"))
      == ["Put in 8 counts after count 16", "Longer intro"]
    expect not it.ash.client.open_tab("{it.page}/steps").is_visible("Recut")
  })
}

test "the dialog says which sections will go, hidden ones too" with test_tabs {
  with_sections(it => {
    it.add_section("Tag", 57)
    tab = cleo_opens(it, "Recut")
    enter_cut(tab, "29", "58")
    expect preview(tab) == [
      "Counts 59–64 become 29–34.",
      "Chorus will go.",
      "Clearance on counts 29–58 will be gone for good. The rest moves with its steps.",
      "Finale will have 34 counts.",
    ]

    it.resize_to(56)
    wait(3s)
    tab.type("To count", "56")
    expect preview(tab)[..2] == ["No counts move.", "Chorus and Tag (hidden past the end) will go."]
    tab.click("Save the recut")
    expect it.layout() == "28: Verse 1–28" and shown_changes(it)[0] == "Cut counts 29–56"
  })
}

test "the dialog says why a recut is refused" with test_tabs {
  with_sections(it => {
    tab = cleo_opens(it, "Recut")
    (is_cut, one, other, mistake) = each(
      (true, "1", "64", "A recut has to leave 1 to 4,000 counts."),
      (true, "60", "65", "Finale ends at count 64."),
      (true, "9", "8", "The last count can't come before the first."),
      (false, "0", "16", "Enter a number from 1 to 4,000."),
      (false, "8", "65", "Finale ends at count 64."),
      (false, "8", "-1", "Enter a count, or 0 for the start."),
      (false, "3937", "1", "A recut has to leave 1 to 4,000 counts."),
      (false, "4000", "64", "A recut has to leave 1 to 4,000 counts."),
    )
    if is_cut { enter_cut(tab, one, other) } else { enter_new_counts(tab, one, other) }
    tab.click("Save the recut")
    expect tab.has_text(css("dialog"), mistake) and preview(tab).is_empty() and it.revision() == 0
  })
}

test "the section after a recut starts a fresh phrase" with test_tabs {
  with_sections(it => {
    it.recut(putting_in(4, after: 16))
    sheet = it.ann.client.open_tab(it.page)
    expect sheet.texts(css(".phrase-number")) == ["1", "2", "3", "4", "5", "1", "2", "3", "4"]
    expect sheet.texts(css(".count-sheet > :first-child .phrase:last-child .beats > *"))
      == ["33", "34", "35", "36"]
    expect sheet.texts(css(".count-sheet > :last-child .phrase:first-child .beats > *"))
      == List.filled_by(8, i => "{37 + i}")

    tab = it.ash.client.open_tab("{it.page}/sign-off?dancer={it.ann.id}")
    fill(tab, [("From count", "33"), ("To count", "52")])
    expect tab.texts(css(".phrase-number")) == ["5", "1", "2"]
    for target in ["Phrase 1, counts 37–44", "Clear counts 33–36, 45–52"] { tab.click(target) }
    expect it.cleared(it.ann) == [Span(33, 36), Span(45, 52)]
  })
}

// ## Calls from before a recut

type Call = sign_off | answer | take_back | request | change

// Makes the call from a screen that opened at revision 0. A sign-off passes only count 9.
fn call_late(company: Company, call: Call, request_id: Str, span: Span) {
  Company { cleo, ash, ann, bo, finale, .. } = company
  sign_off = SignOff { ..passing(span, 0), passed: [Span(9, 9)] }
  match call {
    :sign_off => ash.client.send(Server.sign_offs.give(finale, [ann.id], sign_off))
    :answer => ash.client.send(Server.requests.answer(request_id, sign_off))
    :take_back => ash.client.send(Server.take_backs.make(finale, ann.id, span, "", at_revision(0)))
    :request => bo.client.send(Server.requests.ask(finale, span, "", at_revision(0)))
    :change => cleo.send(Server.steps.change(finale, span, "", at_revision(0)))
  }
}

test "a late call is refused just if it names a count from the recut's first onward" {
  set_time_limit(2m)
  rehearse(it => {
    (call, span) = (each(Call.all), each(Span(9, 16), Span(9, 17), Span(9, 64)))
    request_id = it.ask(it.ann, span)
    it.recut(each(putting_in(8, after: 16), cutting(17, 24)))
    if span.last == 16 {
      call_late(it, call, request_id, span)
      return
    }

    expect call_late(it, call, request_id, span) fails e and e.message == was_recut
    expect it.record(it.ann).rulings.is_empty() and it.revision() == 1
    expect it.cleo.send(Server.requests.waiting()).map(request => request.id) == [request_id]
  })
}

test "a late sign-off of earlier counts is still refused for a change or a take-back" {
  rehearse(it => {
    it.recut(cutting(33, 40))
    setback = each("changed", "taken back")
    if setback == "changed" { it.change(Span(9, 40)) } else { it.take_back(it.ann, Span(9, 40)) }
    it.recut(putting_in(8, after: 16))
    expect call_late(it, :sign_off, "", Span(1, 16)) fails e and e.message.contains(setback)
  })
}

test "a take-back that a screen hasn't seen stops a sign-off where its counts are now" {
  rehearse(it => {
    it.take_back(it.ann, Span(17, 24))
    it.recut(putting_in(8, after: 16))
    it.ash.client.send(Server.sign_offs.give(it.finale, [it.ann.id], passing(Span(17, 24), 1)))
    expect it.ash.client.send(
      Server.sign_offs.give(it.finale, [it.ann.id], passing(Span(25, 32), 1))
    ) fails e and e.message.contains("taken back")
  })
}

test "whichever of a sign-off and two recuts comes first, no other steps get cleared" {
  rehearse(it => {
    giving = Server.sign_offs.give(it.finale, [it.ann.id], passing(Span(33, 40), 0))
    recuts = [putting_in(8, after: 16), cutting(1, 8)]
    simulate(only: [], () => {
      are_saved = tasks.map_index(3, i => {
        reply = if i == 2 {
          it.ash.client.post_call(giving)
        } else {
          it.cleo.post_call(Server.recuts.make(it.finale, recuts[i], "", at_revision(0)))
        }

        reply.status() == 200
      })

      moved = if are_saved[0] { Span(41, 48) } else { Span(25, 32) }
      expected: List<Span> = if are_saved[2] { [moved] } else { [] }
      expect are_saved[0] != are_saved[1] and it.cleared(it.ann) == expected
    })
  })
}

test "a recut is saved whole or not at all, even if the server crashes or its disk fails" {
  with_sections(it => {
    it.clear([it.ann], Span(33, 40))
    _ = it.ask(it.bo, Span(41, 48))
    _ = simulate(
      () => it.cleo.post_call(Server.recuts.make(it.finale, cutting(1, 8), "", at_revision(0)))
    )
    lost = 8 * it.revision()
    expect it.layout() == "{64 - lost}: Verse 1–{32 - lost}, Chorus {33 - lost}–{64 - lost}"
    expect it.cleared(it.ann) == [Span(33 - lost, 40 - lost)]
    expect it.cleo.send(Server.requests.waiting())[0].span == Span(41 - lost, 48 - lost)
  })
}
