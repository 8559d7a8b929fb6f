import calls { Edit, Seen }
import server/access_test { Customer }
import server/scenarios { TestClient, anonymous }
import server/two_worlds
import ../share/counts { Span }
import ../share/renumbering { cutting }
import ./absences
import ./account { choreographer }
import ./casting
import ./company { Company, assemble, at_revision, hired, passing }
import ./main { play }
import ./people { invited }
import ./progress
import ./recuts
import ./requests
import ./routines { Setup }
import ./sections { Section }
import ./sign_offs { SignOff }
import ./state { Details }
import ./steps
import ./take_backs
import ./undos

with scenarios

// This fails if a dancer can see or change what's another's, or use what's only for staff. It finds
// each export by itself.
test "each route keeps dancers apart" {
  set_time_limit(5m)
  access_test.run(play, set_up_users, [:shared("/_calls/reset/*")])
}

// These play a scene twice, changing only a secret, and fail if any route then sends an outsider
// something different.
test "only staff can tell what a dancer's email address is" {
  set_time_limit(5m)
  two_worlds.run(play, worlds => {
    (cleo, (bo, _)) = (choreographer(), invited("bo"))
    _ = worlds.secretly_either(
      owner: cleo,
      outsiders: [bo, anonymous()],
      () => cleo.post_call(Server.people.invite("Ann", "ann@example.com", :dancer)),
      () => cleo.post_call(Server.people.invite("Ann", "amy@example.com", :dancer)),
    )
    for outsider in [bo, anonymous()] { try_staff_calls(outsider, "any", "any") }
  })
}

test "a dancer learns nothing of another's clearance, notes, requests or absence" {
  set_time_limit(5m)
  two_worlds.run(play, worlds => {
    company = assemble()
    Company { ash, ann, bo, finale, .. } = company
    _ = worlds.secretly(owner: ann.client, outsiders: [bo.client, anonymous()], () => {
      ash.client.send(
        Server.sign_offs.give(finale, [ann.id], passing(Span(1, 16), 0, note: "Wobbly"))
      )
      ann.client.send(Server.absences.mark_out(ann.id, Clock.now() + 24h))
      ann.client.post_call(Server.requests.ask(finale, Span(17, 24), "Nervous"))
    })

    carry_on(company, finale)
  })
}

test "a dancer can't tell that another's clearance was taken back" {
  set_time_limit(5m)
  two_worlds.run(play, worlds => {
    company = assemble()
    Company { ash, ann, bo, finale, .. } = company
    company.clear([ann, bo], Span(1, 32))
    _ = worlds.secretly(
      owner: ann.client,
      outsiders: [bo.client, anonymous()],
      () => ash.client.post_call(Server.take_backs.make(finale, ann.id, Span(17, 24), "Late")),
    )
    carry_on(company, finale)
  })
}

test "a dancer can't tell that another's take-back was undone" {
  set_time_limit(5m)
  two_worlds.run(play, worlds => {
    company = assemble()
    Company { ash, ann, bo, finale, .. } = company
    company.clear([ann, bo], Span(1, 32))
    company.take_back(ann, Span(17, 24))
    undoing = Server.undos.make(finale, ann.id, company.newest_take_back(ann))
    _ = worlds.secretly(
      owner: ann.client,
      outsiders: [bo.client, anonymous()],
      () => ash.client.post_call(undoing),
    )
    expect bo.client.send(undoing) fails _
    carry_on(company, finale)
  })
}

test "a dancer's own sign-off doesn't tell them that its screen had seen another's take-back" {
  set_time_limit(5m)
  two_worlds.run(play, worlds => {
    company = assemble()
    Company { cleo, ann, bo, finale, .. } = company
    _ = worlds.secretly(
      owner: ann.client,
      outsiders: [bo.client, anonymous()],
      () => cleo.post_call(Server.take_backs.make(finale, ann.id, Span(1, 16), "Unsafe")),
    )
    company.clear([bo], Span(1, 16))
    carry_on(company, finale)
  })
}

test "a dancer can't tell that another's request was answered" {
  set_time_limit(5m)
  two_worlds.run(play, worlds => {
    company = assemble()
    Company { ash, ann, bo, .. } = company
    id = company.ask(ann, Span(17, 24))
    in_part = SignOff { ..passing(Span(17, 24), 0, note: "Wobbly"), passed: [Span(17, 20)] }
    _ = worlds.secretly(
      owner: ann.client,
      outsiders: [bo.client, anonymous()],
      () => ash.client.post_call(Server.requests.answer(id, in_part)),
    )

    // The request still waits in one world, which no refusal may show.
    expect bo.client.send(Server.requests.cancel(id)) fails _
    carry_on(company, id)
  })
}

test "a dancer can't tell who else was signed off with them" {
  set_time_limit(5m)
  two_worlds.run(play, worlds => {
    (company, cy) = (assemble(), hired("cy"))
    Company { cleo, ash, ann, bo, finale, .. } = company
    cleo.send(Server.casting.add(finale, [cy.id]))
    opening = passing(Span(1, 16), 0, note: "Sharp")
    _ = worlds.secretly_either(
      owner: ann.client,
      outsiders: [bo.client, cy.client, anonymous()],
      () => ash.client.post_call(Server.sign_offs.give(finale, [ann.id, bo.id], opening)),
      () => ash.client.post_call(Server.sign_offs.give(finale, [bo.id], opening)),
    )
    try_staff_calls(cy.client, finale, ann.id)
    carry_on(company, finale)
  })
}

// What the outsiders do after a secret about Ann. `id` is a routine's or a request's.
fn carry_on(company: Company, id: Str) {
  Company { ann, bo, finale, .. } = company
  for outsider in [bo.client, anonymous()] { try_staff_calls(outsider, id, ann.id) }
  bo.client.send(Server.requests.ask(finale, Span(17, 24), ""))
}

// two_worlds can't make up valid arguments for these.
fn try_staff_calls(outsider: TestClient, id: Str, dancer_id: Str) {
  (sign_off, setup) =
    (passing(Span(17, 24), 0), Setup { details: Details { title: "Finale" }, length: 64 })
  expect outsider.send(Server.sign_offs.give(id, [dancer_id], sign_off)) fails _
  expect outsider.send(Server.requests.answer(id, sign_off)) fails _
  expect outsider.send(Server.routines.update(id, Edit.of(setup, setup))) fails _
}

// What an assistant may use is listed after `except`, so that a route that's added later is refused
// too.
const only_for_choreographers = """
  /_calls/* except /_calls/session /_calls/sign_out /_calls/account/* /_calls/reset/*
  /_calls/people/list /_calls/people/invite
  /_calls/routines/list /_calls/routines/one /_calls/casting/list /_calls/steps/changes
  /_calls/sign_offs/* /_calls/take_backs/* /_calls/undos/*
  /_calls/progress/* /_calls/absences/* /_calls/requests/* /_calls/shots/*
  """

// This is called for each of two dancers, on one server.
fn set_up_users(name: Str) -> Customer {
  ((dancer, dancer_id), signed_out, cleo) =
    (invited(name), invited("old-{name}").0, choreographer())
  expect signed_out.post("/_calls/sign_out", "").status() == 204
  (assistant, _) = invited("assistant-{name}", :assistant)
  (_, partner_id) = invited("partner-{name}")
  (leaver, leaver_id) = invited("left-{name}", :assistant)
  setup = Setup {
    details: Details { title: "{name}'s solo", phrase_length: 6, tempo: 90 },
    length: 96,
  }

  id = cleo.send(Server.routines.add(setup))
  _ = cleo.send(Server.routines.update(id, Edit.of(setup, setup), at_revision(0), setup.length))
  cleo.send(Server.sections.add(id, Section { name: "{name} enters", first: 1, steps: "" }))
  cleo.send(Server.steps.change(id, Span(1, 8), "{name} leaps"))
  cleo.send(Server.casting.add(id, [dancer_id, partner_id]))

  // The test sends this again after the take-back, so it says that it has seen every one.
  sign_off = SignOff { ..passing(Span(41, 48), 1), seen_take_back: "~" }
  assistant.send(Server.sign_offs.give(id, [dancer_id, partner_id], sign_off))
  assistant.send(
    Server.take_backs.make(id, partner_id, Span(41, 44), "{name} slips", at_revision(1))
  )
  assistant.send(
    Server.sign_offs.give(id, [dancer_id], passing(Span(1, 16), 1, note: "{name} shines"))
  )
  for span in [Span(17, 24), Span(25, 32)] {
    dancer.send(Server.requests.ask(id, span, "{name} is ready"))
  }

  request_id = dancer.send(Server.requests.of_dancer(id, dancer_id))[0].id
  assistant.send(Server.requests.answer(request_id, passing(Span(17, 24), 1)))
  take_back_id = assistant.send(Server.take_backs.list(id))[0].id
  cleo.send(Server.undos.make(id, partner_id, Seen.of(take_back_id)))
  cleo.send(Server.recuts.make(id, cutting(89, 96), "{name} exits early", at_revision(1)))
  dancer.send(Server.absences.mark_out(dancer_id, Clock.now() + 24h))
  _ = dancer.send(Server.progress.of_dancer(id, dancer_id))
  Customer {
    people: [dancer],
    staff: [copy cleo, copy assistant],  // They may see every dancer's data.
    staff_only: [
      "/_calls/people/*", "/_calls/routines/add", "/_calls/routines/update", "/_calls/casting/*",
      "/_calls/shots/*", "/_calls/requests/one", "/_calls/requests/answer", "/_calls/sign_offs/*",
      "/_calls/take_backs/*", "/_calls/undos/*", "/_calls/sections/*", "/_calls/steps/change",
      "/_calls/recuts/*",
    ],
    refused: [(signed_out, "/_calls/account/me"), (assistant, only_for_choreographers)],
    leavers: [(leaver, cleo.new_call(Server.people.set_disabled(leaver_id, true)))],
  }
}
