import calls { Seen }
import tasks
import test_tabs { BrowserTab, css }
import server/scenarios { kill, start, wait }
import ../share/counts { Span }
import ../share/renumbering { cutting, putting_in }
import ./casting
import ./clearance { Verdict }
import ./company { Company, Member, passing, rehearse, with_sections }
import ./requests
import ./sign_offs { SignOff }
import ./take_backs

with scenarios

const not_newest = "Nothing was saved, because that take-back is no longer the newest entry."
const removed_nothing = "Nothing was saved, because that take-back removed no clearance."

const none_left =
  "Nothing was saved, because the counts that were taken back have since changed or been cut."

fn ash_takes_back(company: Company, dancer: Member, span: Span) -> Seen<Text> {
  company.ash.client.send(
    Server.take_backs.make(company.finale, dancer.id, span, "", company.seen())
  )
  company.newest_take_back(dancer)
}

// Ash sends an undo for Ann, which has to be refused and save nothing. Gives the reason.
fn refusal(company: Company, take_back_id: Seen<Text>) -> Text {
  before = company.record(company.ann)
  company.ash.client.send(Server.undos.make(company.finale, company.ann.id, take_back_id)) catch e {
    expect company.record(company.ann) == before
    return e.message
  }

  panic("the undo was saved")
}

fn listed_rulings(company: Company, dancer: Member) -> List<(Verdict, List<Span>, Text)> {
  company.record(dancer).rulings.map(ruling => (ruling.verdict, ruling.spans, ruling.author))
}

test "an undo gives back just what was removed, and stays on the record after a restart" {
  rehearse(it => {
    for span in [Span(1, 16), Span(25, 48)] { it.clear([it.ann], span) }
    it.clear([it.bo], Span(1, 64))
    id = ash_takes_back(it, it.ann, Span(9, 32))
    expect it.shot_for_two() == Span(33, 48)
    it.cleo.send(Server.undos.make(it.finale, it.ann.id, id))
    for _ in 0..2 {
      expect it.cleared(it.ann) == [Span(1, 16), Span(25, 48)] and it.shot_for_two() == Span(25, 48)
      expect listed_rulings(it, it.ann) == [
        (:undone, [Span(9, 16), Span(25, 32)], "Choreographer"),
        (:taken_back, [Span(9, 32)], "ash"),
        (:signed_off, [Span(25, 48)], "ash"),
        (:signed_off, [Span(1, 16)], "ash"),
      ]
      kill()
      start([])
    }
  })
}

test "an undo is for one dancer, even if they were signed off in a group" {
  rehearse(it => {
    it.clear([it.ann, it.bo], Span(1, 32))
    _ = ash_takes_back(it, it.ann, Span(1, 16))
    bos = ash_takes_back(it, it.bo, Span(1, 16))
    expect refusal(it, bos) == not_newest
    it.undo(it.ann)
    expect it.cleared(it.ann) == [Span(1, 32)] and it.cleared(it.bo) == [Span(17, 32)]
    expect it.has_undo(it.bo)
  })
}

test "only the newest take-back can be undone, and only once" {
  rehearse(it => {
    it.clear([it.ann], Span(1, 32))
    first = ash_takes_back(it, it.ann, Span(1, 8))
    second = ash_takes_back(it, it.ann, Span(25, 32))
    expect refusal(it, first) == not_newest
    it.undo(it.ann)
    expect it.cleared(it.ann) == [Span(9, 32)]
    expect not it.has_undo(it.ann)
    for id in [first, second] { expect refusal(it, id) == not_newest }
  })
}

test "a later sign-off stops an undo, even one that cleared nothing" {
  rehearse(it => {
    it.clear([it.ann], Span(1, 32))
    id = ash_takes_back(it, it.ann, Span(1, 8))
    not_yet = SignOff { ..passing(Span(41, 48), 0), passed: [] }
    it.ash.client.send(Server.sign_offs.give(it.finale, [it.ann.id], not_yet))
    expect refusal(it, id) == not_newest
  })
}

test "a take-back that removed nothing can't be undone" {
  rehearse(it => {
    expect refusal(it, Seen.of("")) == "There's no such take-back."
    it.clear([it.ann], Span(1, 16))
    expect refusal(it, ash_takes_back(it, it.ann, Span(33, 40))) == removed_nothing
    expect it.cleared(it.ann) == [Span(1, 16)] and not it.has_undo(it.ann)

    // These had already gone, by a change and by an earlier take-back.
    it.change(Span(1, 4))
    it.take_back(it.ann, Span(5, 8))
    expect refusal(it, ash_takes_back(it, it.ann, Span(1, 8))) == removed_nothing
  })
}

test "a dancer can't undo, and of two undos at the same moment just one is saved" {
  rehearse(it => {
    it.clear([it.ann], Span(1, 32))
    undoing = Server.undos.make(it.finale, it.ann.id, ash_takes_back(it, it.ann, Span(9, 16)))
    for dancer in [it.ann, it.bo] {
      expect dancer.client.send(undoing) fails e and e.kind is :forbidden
    }

    simulate(only: [], () => {
      replies = tasks.map_index(2, i => {
        if i == 0 { it.ash.client.post_call(undoing) } else { it.cleo.post_call(undoing) }
      })

      expect replies.map(reply => reply.status()).sorted() == [200, 400]
      expect it.cleared(it.ann) == [Span(1, 32)]
      expect it.record(it.ann).rulings.count(ruling => ruling.verdict is :undone) == 1
    })
  })
}

test "an undo closes the requests that a sign-off of its counts would" {
  rehearse(it => {
    it.clear([it.ann], Span(1, 32))
    _ = ash_takes_back(it, it.ann, Span(9, 32))
    for span in [Span(1, 4), Span(9, 16), Span(25, 40)] { _ = it.ask(it.ann, span) }
    it.undo(it.ann)
    expect it.cleo.send(Server.requests.waiting()).map(request => request.span)
      == [Span(1, 4), Span(25, 40)]
  })
}

test "an undo is refused while its dancer is out of the cast" {
  rehearse(it => {
    it.clear([it.ann], Span(1, 32))
    _ = ash_takes_back(it, it.ann, Span(9, 16))
    it.cleo.send(Server.casting.remove(it.finale, it.ann.id))
    expect it.undo(it.ann) fails e and e.message == "ann isn't in this routine's cast."
    it.cleo.send(Server.casting.add(it.finale, [it.ann.id]))
    expect it.cleared(it.ann) == [Span(1, 8), Span(17, 32)]
    it.undo(it.ann)
    expect it.cleared(it.ann) == [Span(1, 32)]
  })
}

// ## With the rules that always hold

test "nobody undoes a take-back of their own clearance" {
  rehearse(it => {
    it.cleo.send(Server.casting.add(it.finale, [it.ash.id]))
    it.cleo.send(Server.sign_offs.give(it.finale, [it.ash.id], passing(Span(1, 32), 0)))
    it.take_back(it.ash, Span(9, 16))
    expect it.undo(it.ash) fails e and e.message == "Someone else has to rule on your own dancing."
    expect it.cleared(it.ash) == [Span(1, 8), Span(17, 32)] and not it.has_undo(it.ash)
  })
}

test "an undo doesn't give back counts that have changed, or been cut and added again" {
  rehearse(it => {
    it.clear([it.ann], Span(1, 64))
    _ = ash_takes_back(it, it.ann, Span(33, 64))
    it.change(Span(41, 44))
    for length in [56, 64] { it.resize_to(length) }
    _ = it.ask(it.ann, Span(33, 48))
    it.undo(it.ann)
    expect listed_rulings(it, it.ann)[0] == (:undone, [Span(33, 40), Span(45, 56)], "ash")
    expect it.cleared(it.ann) == [Span(1, 40), Span(45, 56)]
    expect it.cleo.send(Server.requests.waiting()).size == 1
  })
}

test "an undo follows its counts through recuts" {
  rehearse(it => {
    it.clear([it.ann], Span(1, 24))
    _ = ash_takes_back(it, it.ann, Span(9, 32))
    it.recut(putting_in(8, after: 16))
    it.recut(cutting(5, 12))
    it.undo(it.ann)
    expect listed_rulings(it, it.ann)[0] == (:undone, [Span(5, 8), Span(17, 24)], "ash")
    expect it.cleared(it.ann) == [Span(1, 8), Span(17, 24)]
  })
}

test "an undo is refused if all that was removed has changed or been cut" {
  rehearse(it => {
    it.clear([it.ann], Span(1, 64))
    id = ash_takes_back(it, it.ann, Span(57, 64))
    match each(0, 1, 2) {
      0 => it.change(Span(57, 64))
      1 => it.recut(cutting(57, 64))
      else => it.resize_to(56)
    }

    expect refusal(it, id) == none_left and not it.has_undo(it.ann)
  })
}

test "whichever of an undo and a change comes first, the changed counts aren't cleared" {
  rehearse(it => {
    it.clear([it.ann], Span(1, 32))
    undoing = Server.undos.make(it.finale, it.ann.id, ash_takes_back(it, it.ann, Span(9, 24)))
    simulate(only: [], () => {
      _ = tasks.map_index(2, i => {
        if i == 0 { it.ash.client.send(undoing) } else { it.change(Span(9, 16)) }
      })

      expect it.cleared(it.ann) == [Span(1, 8), Span(17, 32)]
    })
  })
}

test "a screen from before a take-back is still refused once that's been undone" {
  rehearse(it => {
    it.clear([it.ann], Span(1, 8))
    _ = ash_takes_back(it, it.ann, Span(1, 16))
    it.undo(it.ann)
    late = Server.sign_offs.give(it.finale, [it.ann.id], passing(Span(1, 16), 0))
    expect it.ash.client.send(late) fails e and e.message.contains("had counts 1–16 taken back")
  })
}

// ## Through the page

fn anns_page(company: Company, viewer: scenarios.TestClient) -> BrowserTab {
  viewer.open_tab("{company.page}/dancers/{company.ann.id}")
}

// The entries that have Undo.
fn undoable(tab: BrowserTab) -> List<Text> { tab.texts(css(".rulings li:has(button) strong")) }

test "one press undoes another's take-back, and the dancer sees that but no button" with test_tabs {
  rehearse(it => {
    for span in [Span(1, 16), Span(25, 48)] { it.clear([it.ann], span) }
    (cleo, ann) = (anns_page(it, it.cleo), anns_page(it, it.ann.client))
    id = ash_takes_back(it, it.ann, Span(9, 32))
    wait(3s)
    expect undoable(cleo) == ["Took back counts 9–32"] and not ann.is_visible("Undo")
    expect not ann.received_text().contains(id.value)
    cleo.set_network(each(:ok, :lost_reply(1)))
    cleo.click("Undo")
    wait(40s)
    for tab in [cleo, ann] {
      expect tab.texts(css(".rulings strong")) == [
        "Undid the take-back, and cleared counts 9–16, 25–32 again",
        "Took back counts 9–32",
        "Cleared counts 25–48",
        "Cleared counts 1–16",
      ]
      expect tab.texts(css(".rulings small"))[0] == "Choreographer, now"
      expect tab.texts(css(".gaps strong")) == ["Counts 17–24", "Counts 49–64"]
      expect undoable(tab).is_empty() and not tab.has_text(css("body"), "Nothing was saved")
    }

    it.recut(cutting(1, 12))
    wait(3s)
    expect ann.texts(css(".rulings li:first-child .moved")) == ["Now counts 1–4, 13–20"]
  })
}

test "an undo doesn't bring back the warning of new steps" with test_tabs {
  with_sections(it => {
    it.clear([it.ann], Span(1, 16))
    it.change(Span(13, 16))
    tab = anns_page(it, it.ash.client)
    expect tab.texts(css(".gaps .warning")) == ["New steps on counts 13–16"]
    it.take_back(it.ann, Span(9, 16))
    wait(3s)
    tab.click("Undo")
    expect it.cleared(it.ann) == [Span(1, 12)]
    expect tab.texts(css(".gaps :is(strong, .warning)")) == ["Counts 13–64"]
  })
}

test "of two take-backs that an assistant has just made, only the second has Undo" with test_tabs {
  rehearse(it => {
    it.clear([it.ann], Span(1, 32))
    tab = anns_page(it, it.ash.client)
    for span in [Span(1, 8), Span(25, 32)] {
      tab.click("Take back clearance")
      tab.type("From count", "{span.first}")
      tab.type("To count", "{span.last}")
      tab.click("Take it back")
      wait(3s)
      expect undoable(tab) == ["Took back counts {span.numbers()}"]
    }

    tab.click("Undo")
    expect it.cleared(it.ann) == [Span(9, 32)] and undoable(tab).is_empty()
  })
}

test "a press doesn't undo someone else's take-back that has just arrived under the button"
    with test_tabs {
  rehearse(it => {
    it.clear([it.ann], Span(1, 32))
    _ = ash_takes_back(it, it.ann, Span(1, 8))
    tab = anns_page(it, it.ash.client)
    it.take_back(it.ann, Span(25, 32))
    wait(3s)
    tab.click("Undo")
    expect tab.has_text(css("body"), "That wasn't saved, because this has changed")
    expect it.cleared(it.ann) == [Span(9, 24)] and undoable(tab) == ["Took back counts 25–32"]
    wait(2s)
    tab.click("Undo")
    expect it.cleared(it.ann) == [Span(9, 32)]
  })
}

test "a press that comes too late says why, even though its button has gone" with test_tabs {
  rehearse(it => {
    it.clear([it.ann], Span(1, 32))
    id = ash_takes_back(it, it.ann, Span(9, 16))
    tab = anns_page(it, it.ash.client)
    tab.set_network(:late_request(5s))
    tab.click("Undo")
    reason = match each(0, 1, 2) {
      0 => {
        it.cleo.send(Server.undos.make(it.finale, it.ann.id, id))
        not_newest
      }
      1 => {
        it.change(Span(9, 16))
        none_left
      }
      else => {
        it.cleo.send(Server.casting.remove(it.finale, it.ann.id))
        "ann isn't in this routine's cast."
      }
    }

    tab.set_network(:ok)
    wait(7s)
    expect tab.has_text(css("body"), reason) and not tab.is_visible("Undo")
  })
}
