import tasks
import test_tabs { css }
import server/scenarios { becomes_true, wait }
import ../share/renumbering { cutting, putting_in }
import ./casting
import ./company { Company, Member, hired, passing, rehearse }
import ./routines { Setup }
import ./state { Details }

with scenarios

fn queue(company: Company) -> List<Text> {
  company.cleo.send(Server.requests.waiting())
    .map(request => "{request.dancer} {request.span.numbers()}")
}

test "a dancer asks only for counts of their own routine that they aren't waiting on" {
  rehearse(it => {
    id = it.ask(it.ann, Span(1, 16))
    expect it.ask(it.ann, Span(16, 24)) fails e
      and e.message == "You're already waiting to be checked on counts 1–16."
    expect it.ask(it.ann, Span(60, 65)) fails e and e.message == "Finale ends at count 64."
    for outsider in [hired("cy"), it.ash] {
      expect it.ask(outsider, Span(1, 8)) fails e and e.kind is :not_found
    }

    expect it.bo.client.send(Server.requests.cancel(id)) fails e and e.kind is :not_found
    expect it.bo.client.send(Server.requests.waiting()).is_empty() and queue(it) == ["ann 1–16"]
  })
}

test "an answer that's refused leaves the request waiting" {
  rehearse(it => {
    id = it.ask(it.ann, Span(1, 16))
    it.change(Span(16, 16))
    expect it.ann.client.send(Server.requests.answer(id, passing(Span(1, 16), 1))) fails e
      and e.kind is :forbidden
    expect it.ash.client.send(Server.requests.answer(id, passing(Span(1, 16), 0))) fails e
      and e.message.contains("count 16 changed")
    expect it.ash.client.send(Server.requests.answer(id, passing(Span(1, 17), 1))) fails e
      and e.message == "This request is for counts 1–16."
    expect queue(it) == ["ann 1–16"] and it.cleared(it.ann).is_empty()
  })
}

test "when two people answer a request at once, just one answer is saved" {
  rehearse(it => {
    answering = Server.requests.answer(it.ask(it.ann, Span(1, 16)), passing(Span(1, 16), 0))
    staff = [it.ash.client, it.cleo]
    replies = simulate(only: [], () => tasks.map_index(2, i => staff[i].post_call(answering)))
    expect replies.count(reply => reply.status() == 200) == 1
    expect it.record(it.ann).rulings.size == 1 and queue(it).is_empty()
  })
}

test "a request goes when its counts are all cleared or cut, or its dancer leaves the cast" {
  rehearse(it => {
    for span in [Span(1, 8), Span(9, 24), Span(41, 56), Span(57, 64)] { _ = it.ask(it.ann, span) }

    _ = it.ask(it.bo, Span(1, 8))
    it.clear([it.ann], Span(1, 16))
    it.resize_to(48)
    expect queue(it) == ["ann 9–24", "ann 41–48", "bo 1–8"]
    it.cleo.send(Server.casting.remove(it.finale, it.ann.id))
    expect queue(it) == ["bo 1–8"]
  })
}

test "a request goes when a sign-off clears all of it in two pieces" {
  rehearse(it => {
    _ = it.ask(it.ann, Span(1, 16))
    in_halves = SignOff { ..passing(Span(1, 16), 0), passed: [Span(1, 8), Span(9, 16)] }
    it.ash.client.send(Server.sign_offs.give(it.finale, [it.ann.id], in_halves))
    expect queue(it).is_empty()
  })
}

test "a request goes with the sign-off that leaves its dancer cleared on all of it" {
  rehearse(it => {
    _ = it.ask(it.ann, Span(1, 16))
    it.clear([it.ann], Span(1, 8))
    expect queue(it) == ["ann 1–16"]
    it.change(Span(3, 3))
    it.clear([it.ann], Span(9, 16))
    expect queue(it) == ["ann 1–16"]
    it.clear([it.ann], Span(3, 3))
    expect queue(it).is_empty()

    // She's cleared on all of this already, but nobody has watched it since she asked.
    _ = it.ask(it.ann, Span(1, 16))
    it.clear([it.ann], Span(17, 24))
    expect queue(it) == ["ann 1–16"]
    it.clear([it.ann], Span(16, 24))
    expect queue(it).is_empty()
  })
}

// ## Through the page

test "a dancer asks for part of a gap, and is cleared on part of that" with test_tabs {
  rehearse(it => {
    dancer = it.ann.client.open_tab("{it.page}/dancers/{it.ann.id}")
    dancer.click("Ask for counts 1–64")
    dancer.type("To count", "16")
    dancer.type("Note for the assistant", "Watch my turn")
    dancer.click("Send request")
    expect dancer.texts(css(".requested")) == ["1–16"] and dancer.count(css(".count.asked")) == 16

    assistant = it.ash.client.open_tab("/checks")
    expect assistant.texts(css("nav .badge")) == ["1"]
    assistant.click("Check ann on counts 1–16")
    expect assistant.is_visible("Watch my turn")
    assistant.click("Phrase 2, counts 9–16")
    assistant.type("Note", "Spot the turn")
    assistant.click("Clear counts 1–8")
    expect assistant.address() == "/checks" and assistant.is_visible("Nobody is waiting.")
    expect not assistant.has_text(css("body"), "Spot the turn")

    expect becomes_true(5s, () => dancer.is_visible("Spot the turn"))
    expect dancer.texts(css(".gaps strong")) == ["Counts 9–64"]
      and dancer.count(css(".requested")) == 0
  })
}

test "the Ask dialog stays as typed when a sign-off moves the start of its gap" with test_tabs {
  rehearse(it => {
    tab = it.ann.client.open_tab(it.page)
    tab.click("Ask for counts 1–64")
    tab.type("From count", "33")
    tab.type("Note for the assistant", "Got the turn")
    it.clear([it.ann], Span(1, 8))
    expect becomes_true(5s, () => tab.texts(css(".gaps strong")) == ["Counts 9–64"])
    expect tab.is_visible("Send request")
    expect ["From count", "To count", "Note for the assistant"].map(field => tab.value(field))
      == ["33", "64", "Got the turn"]
    tab.click("Send request")
    expect it.cleo.send(Server.requests.waiting()).map(request => (request.span, request.note))
      == [(Span(33, 64), "Got the turn")]
  })
}

test "a request's screen is refused if its counts change while it's open" with test_tabs {
  rehearse(it => {
    tab = it.ash.client.open_tab("/checks/{it.ask(it.ann, Span(1, 16))}")
    tab.hide()
    it.change(Span(16, 32))
    tab.show()
    wait(3s)
    tab.click("Clear counts 1–16")
    expect tab.has_text(css("body"), "Nothing was saved, because counts 16–32 changed")
    expect it.cleared(it.ann).is_empty()
  })
}

test "the queue is oldest first, flags new steps, and loses a canceled request" with test_tabs {
  rehearse(it => {
    _ = it.ask(it.bo, Span(33, 40))
    wait(1m)
    _ = it.ask(it.ann, Span(1, 8))
    it.change(Span(40, 48))
    tab = it.ash.client.open_tab("/checks")
    expect tab.texts(css("tbody .name")) == ["bo", "ann"]
    expect tab.texts(css("td:has(.requested)")) == ["33–40 Changed since", "1–8"]

    it.bo.client.open_tab("{it.page}/dancers/{it.bo.id}").click("Cancel counts 33–40")
    expect becomes_true(5s, () => tab.texts(css(".requested")) == ["1–8"])
  })
}

test "a sheet has just its own requests, and suggests the counts that are left" with test_tabs {
  rehearse(it => {
    waltz =
      it.cleo.send(Server.routines.add(Setup { details: Details { title: "Waltz" }, length: 96 }))
    it.cleo.send(Server.casting.add(waltz, [it.ann.id]))
    it.ann.client.send(Server.requests.ask(waltz, Span(1, 96), ""))
    _ = (it.ask(it.ann, Span(1, 16)), it.ask(it.bo, Span(17, 24)))
    it.resize_to(48)
    expect queue(it) == ["ann 1–96", "ann 1–16", "bo 17–24"]

    sheet = "{it.page}/dancers/{it.ann.id}"
    expect it.cleo.open_tab(sheet).texts(css(".requested")) == ["1–16"]
    tab = it.ann.client.open_tab(sheet)
    tab.click("Ask for counts 1–48")
    expect tab.value("From count") == "17" and tab.value("To count") == "48"
  })
}

// ## Recuts

fn shown_in_checks(company: Company) -> List<Text> {
  company.ash.client.open_tab("/checks").texts(css("td:has(.requested)"))
}

test "requests move with their counts, and only one that takes in new ones gets a warning"
    with test_tabs {
  rehearse(it => {
    for span in [Span(41, 48), Span(1, 8), Span(9, 24), Span(25, 28)] { _ = it.ask(it.ann, span) }

    it.recut(putting_in(4, after: 16))
    expect shown_in_checks(it) == ["45–52", "1–8", "9–28 Changed since", "29–32"]
    it.recut(cutting(27, 32))
    expect shown_in_checks(it) == ["39–46", "1–8", "9–26 Changed since"]
    it.recut(putting_in(2, after: 8))
    expect shown_in_checks(it) == ["41–48", "1–8", "11–28 Changed since"]
  })
}

test "a moved request keeps its own warning, and doesn't get one for the counts that it moves to"
    with test_tabs {
  rehearse(it => {
    waltz =
      it.cleo.send(Server.routines.add(Setup { details: Details { title: "Waltz" }, length: 96 }))
    it.cleo.send(Server.casting.add(waltz, [it.ann.id]))
    it.ann.client.send(Server.requests.ask(waltz, Span(1, 96), ""))
    for span in [Span(9, 24), Span(33, 40), Span(49, 56)] { _ = it.ask(it.ann, span) }
    for span in [Span(9, 12), Span(25, 32)] { it.change(span) }
    it.recut(cutting(5, 12))
    expect shown_in_checks(it) == ["1–96", "5–16 Changed since", "25–32", "41–48"]
    it.change(Span(48, 56))
    expect shown_in_checks(it) == ["1–96", "5–16 Changed since", "25–32", "41–48 Changed since"]
  })
}

// ## A long queue

fn flood(company: Company, dancer: Member) {
  for count in 1..=50 {
    dancer.client.send(Server.requests.ask(company.finale, Span(count, count), "x".repeat(1_000)))
  }
}

test "one dancer's requests don't weigh down the screen that signs off another" with test_tabs {
  rehearse(it => {
    flood(it, it.ann)
    tab = it.ash.client.open_tab("{it.page}/sign-off?dancer={it.bo.id}")
    expect tab.texts(css("nav .badge")) == ["50"] and not tab.received_text().contains("xxxx")
  })
}

test "a screen is sent only the requests that it lists" with test_tabs {
  rehearse(it => {
    id = it.ask(it.bo, Span(1, 8))
    anns = it.ask(it.ann, Span(1, 8))
    screens: List<Text> = ["/", "/people", "/account", "/checks/{id}"]
    parts: List<Text> = ["", "/sign-off", "/steps", "/cast", "/dancers/{it.bo.id}"]
    tab = it.cleo.open_tab(each(screens + parts.map(part => "{it.page}{part}")))
    expect tab.texts(css("nav .badge")) == ["2"] and not tab.received_text().contains(anns)
    tab.visit("/checks")
    expect tab.received_text().contains(anns)
  })
}

fn ask_for_each(company: Company, dancer: Member, last: Count) {
  for count in 1..=last { _ = company.ask(dancer, Span(count, count)) }
}

test "a dancer has up to 50 waiting requests in each routine" with test_tabs {
  rehearse(it => {
    ask_for_each(it, it.ann, 50)
    tab = it.ann.client.open_tab(it.page)
    tab.click("Ask for counts 1–64")
    tab.type("To count", "51")
    tab.click("Send request")
    expect queue(it).size == 50
    expect tab.has_text(css("dialog"), "You can have up to 50 requests waiting in a routine.")

    // Neither another dancer nor another routine shares her limit.
    _ = it.ask(it.bo, Span(1, 8))
    waltz =
      it.cleo.send(Server.routines.add(Setup { details: Details { title: "Waltz" }, length: 96 }))
    it.cleo.send(Server.casting.add(waltz, [it.ann.id]))
    it.ann.client.send(Server.requests.ask(waltz, Span(1, 96), ""))

    wait(3s)
    for target in ["Cancel", "Cancel count 7"] { tab.click(target) }
    _ = it.ask(it.ann, Span(51, 51))
    expect queue(it)[49..] == ["bo 1–8", "ann 1–96", "ann 51"]
  })
}

test "every waiting request is listed in Checks and on its dancer's page" with test_tabs {
  rehearse(it => {
    ask_for_each(it, it.ann, 50)
    _ = it.ask(it.bo, Span(1, 8))
    anns = List.filled_by(50, i => "{i + 1}")
    tab = it.ash.client.open_tab("/checks")
    var listed = tab.texts(css(".requested"))
    for page in 2..=3 {
      tab.click("Page {page}")
      listed += tab.texts(css(".requested"))
    }

    expect listed == anns + ["1–8"] and tab.texts(css("tbody .name")) == ["bo"]
    expect tab.texts(css("nav .badge")) == ["51"]
    expect it.ann.client.open_tab(it.page).texts(css(".requested")) == anns
    expect it.bo.client.open_tab(it.page).texts(css(".requested")) == ["1–8"]
  })
}

test "of several requests at once for a dancer's last place, just one is saved" {
  rehearse(it => {
    ask_for_each(it, it.ann, 49)
    replies = simulate(only: [], () => tasks.map_index(3, i => {
      it.ann.client.post_call(Server.requests.ask(it.finale, Span(60 + i, 60 + i), ""))
    }))

    expect replies.map(reply => reply.status() / 100).sorted() == [2, 4, 4] and queue(it).size == 50
  })
}
