// Runs generated rehearsals through the server, against a wall chart that's corrected by hand. The
// claims are each about one call, and this is about how the calls work together.
import calls { Edit }
import server/scenarios { kill, start, wait }
import ../share/counts { Span }
import ../share/renumbering { Recut, Splice }
import ../share/seen_changes { SeenChanges }
import ./company { Company, Member, at_revision, hired, rehearse }
import ./sections { NewSteps, PlacedSection, Rewrite, Section }
import ./shots { Shot }
import ./sign_offs { SignOff }

with scenarios

type Name = ann | bo | cy
type EarlyCount = Int where 1 <= it <= 8
type Ends = (EarlyCount, EarlyCount)

type Meaning = unsaid | wording | new_steps

type Action =
  | open_screen
  | sign_off(Name, Name, Ends)
  | sign_off_counts(Name, ticks: [Bool; 8])
  | ask(Name, Ends)
  | answer_oldest(is_passed: Bool)
  | take_back(Name, Ends)
  | undo(Name)
  | change(Ends)
  | edit_section(is_reworded: Bool, Meaning, Ends)
  | resize(EarlyCount)
  | recut(Splice, Ends)
  | recast(Name)
  | mark_out(Name)
  | pass_time
  | restart

fn between(ends: Ends) -> Span { Span(min(ends.0, ends.1), max(ends.0, ends.1)) }

fn counts_in(span: Span) -> List<Int> {
  List.filled_by(span.last - span.first + 1, i => span.first + i)
}

// ## The model

// `missed` has each dancer's counts that have changed or been taken back since Ash opened his
// screen, at `seen` and `seen_take_back`, and `recut_from` is the first count that has
// been put in or cut since. `flagged` has the counts that give a request its warning. `erased` has
// the ticks that a dancer's newest entry took back, while their steps last.
type WallChart {
  length: Int = 8,
  cast: Set<Name> = Set.of(Name.all),
  out: Set<Name> = Set(),
  ticks: Set<(Name, Int)> = Set(),
  erased: Set<(Name, Int)> = Set(),
  queue: List<(Name, Span)> = [],
  missed: Set<(Name, Int)> = Set(),
  recut_from: Int? = none,
  flagged: Set<(Name, Int)> = Set(),
  starts: List<(Text, Int)> = [("Verse", 1), ("Chorus", 4), ("Tag", 7)],
  seen: SeenChanges = at_revision(1),
  seen_take_back: Text = "",
  description: Text = "",
}

fn WallChart.rub_out(edit self, names: [Name], span: Span) {
  for name in names {
    for count in counts_in(span) {
      @ticks.swap_remove((name, count))
      @missed.add((name, count))
    }
  }
}

fn WallChart.take_back(edit self, name: Name, span: Span) {
  @erased.retain(tick => tick.0 != name)
  for count in counts_in(span) {
    if @ticks.has((name, count)) { @erased.add((name, count)) }
  }

  @rub_out([name], span)
}

fn WallChart.erased_from(self, name: Name) -> List<Span> {
  counts_in(Span(1, @length))
    .filter(count => @erased.has((name, count)))
    .map(count => Span(count, count))
}

fn WallChart.change(edit self, span: Span) {
  @rub_out(Name.all, span)
  @erased.retain(tick => not span.has(tick.1))
  for name in Name.all {
    for count in counts_in(span) { @flagged.add((name, count)) }
  }
}

fn WallChart.has_warning(self, name: Name, asked: Span) -> Bool {
  counts_in(asked).any(count => @flagged.has((name, count)))
}

// The sections that aren't hidden.
fn WallChart.sections(self) -> List<(Text, Span)> {
  shown = @starts.filter(((_, first)) => first <= @length)
  shown.map(((name, first)) => {
    next = shown.first_where(other => other.1 > first)?.1 else (@length + 1)
    (name, Span(first, next - 1))
  })
}

// Copies everything onto a new chart. `columns` has the old number of each of its counts, or 0 for
// a new one.
fn WallChart.copy_out(edit self, columns: [Int], first_altered: Int) {
  was = copy self
  (@length, @ticks, @erased, @flagged, @queue) = (columns.size, Set(), Set(), Set(), [])
  @recut_from = min(@recut_from else first_altered, first_altered)
  for i, count in columns {
    for name in Name.all {
      if was.ticks.has((name, count)) { @ticks.add((name, i + 1)) }
      if was.erased.has((name, count)) { @erased.add((name, i + 1)) }
    }
  }

  @starts = was.sections()
    .filter_map(((name, span)) => (name, (try columns.find_where(count => span.has(count))) + 1))
  for (name, asked) in was.queue {
    first = columns.find_where(count => asked.has(count)) else continue
    last = columns.find_last_where(count => asked.has(count)) else continue
    @queue.push((name, Span(first + 1, last + 1)))
    is_warned = was.has_warning(name, asked) or columns[first..last].has(0)
    for count in first + 1..=last + 1 {
      is_flagged = if asked.last < first_altered {
        was.flagged.has((name, count))
      } else {
        is_warned
      }

      if is_flagged { @flagged.add((name, count)) }
    }
  }
}

fn WallChart.has_old_numbers(self, watched: Span) -> Bool {
  @recut_from is some(first) and first <= watched.last
}

// A request goes when one of its counts is ticked, if that leaves them all ticked.
fn WallChart.tick(edit self, name: Name, spans: [Span]) {
  ticked = spans.flat_map(counts_in)
  @erased.retain(tick => tick.0 != name)
  for count in ticked { @ticks.add((name, count)) }
  @queue = @queue.filter(((other, asked)) => {
    other != name
      or not counts_in(asked).any(count => ticked.has(count))
      or not counts_in(asked).all(count => @ticks.has((name, count)))
  })
}

fn WallChart.has_part(self, name: Name, span: Span) -> Bool {
  @cast.has(name) and span.last <= @length
}

fn WallChart.has_missed(self, name: Name, span: Span) -> Bool {
  counts_in(span).any(count => @missed.has((name, count)))
}

fn WallChart.sign_off(self, watched: Span, passed: [Span]) -> SignOff {
  SignOff { watched, passed, seen: @seen, seen_take_back: @seen_take_back, note: "" }
}

fn WallChart.performers(self, span: Span) -> List<Text> {
  present = Name.all.filter(name => @cast.has(name) and not @out.has(name))
  ready = present.filter(name => counts_in(span).all(count => @ticks.has((name, count))))
  ready.map(name => Text(name.name))
}

fn WallChart.longest(self, needed: Int) -> Span? {
  for extra in reverse 0..@length {
    for first in 1..=@length - extra {
      span = Span(first, first + extra)
      if @performers(span).size >= needed { return span }
    }
  }

  none
}

// ## Both at once

// `dancers` is in the order of Name.
fn act(company: Company, dancers: [Member], edit chart: WallChart, action: Action) {
  Company { cleo, ash, finale, .. } = company
  seen = company.seen()
  match action {
    :open_screen => {
      (chart.seen, chart.recut_from) = (seen, none)
      chart.seen_take_back = ash.client.send(Server.take_backs.list(finale)).first()?.id else ""
      chart.missed.clear()
    }
    :sign_off(one, other, ends) => {
      (span, names) = (between(ends), [one, other])
      sign_off = chart.sign_off(span, [span])
      giving = Server.sign_offs.give(finale, names.map(name => dancers[Int(name)].id), sign_off)
      is_fair = names.all(name => chart.has_part(name, span) and not chart.has_missed(name, span))
        and not chart.has_old_numbers(span)
      if not is_accepted(ash.client.post_call(giving), is_fair) { return }
      for name in names { chart.tick(name, [span]) }
    }
    :sign_off_counts(name, ticks) => {
      watched = Span(1, chart.length)
      ticked = counts_in(watched).filter(count => ticks[(count - 1) % 8])
      passed = ticked.map(count => Span(count, count))
      sign_off = chart.sign_off(watched, passed)
      giving = Server.sign_offs.give(finale, [dancers[Int(name)].id], sign_off)
      is_fair = chart.cast.has(name)
        and not chart.has_old_numbers(watched)
        and not passed.any(span => chart.has_missed(name, span))
      if not is_accepted(ash.client.post_call(giving), is_fair) { return }
      chart.tick(name, passed)
    }
    :ask(name, ends) => {
      span = between(ends)
      is_waiting = chart.queue.any(
        ((other, asked)) => other == name and asked.first <= span.last and span.first <= asked.last
      )
      reply = dancers[Int(name)].client.post_call(Server.requests.ask(finale, span, "", seen))
      if is_accepted(reply, chart.has_part(name, span) and not is_waiting) {
        chart.queue.push((name, span))
        for count in counts_in(span) { chart.flagged.swap_remove((name, count)) }
      }
    }
    :answer_oldest(is_passed) => {
      (name, span) = chart.queue.first() else return
      passed: List<Span> = if is_passed { [span] } else { [] }
      sign_off = chart.sign_off(span, passed)
      answering = Server.requests.answer(cleo.send(Server.requests.waiting())[0].id, sign_off)
      is_fair = not (is_passed and chart.has_missed(name, span)) and not chart.has_old_numbers(span)
      if not is_accepted(ash.client.post_call(answering), is_fair) { return }
      chart.queue.remove(0)
      chart.tick(name, passed)
    }
    :take_back(name, ends) => {
      span = between(ends)
      reply = cleo.post_call(Server.take_backs.make(finale, dancers[Int(name)].id, span, "", seen))
      if is_accepted(reply, chart.has_part(name, span)) { chart.take_back(name, span) }
    }
    :undo(name) => {
      (dancer, erased) = (dancers[Int(name)], chart.erased_from(name))
      undoing = Server.undos.make(finale, dancer.id, company.newest_take_back(dancer))
      is_fair = chart.cast.has(name) and not erased.is_empty()
      if is_accepted(ash.client.post_call(undoing), is_fair) { chart.tick(name, erased) }
    }
    :change(ends) => {
      span = between(ends)
      reply = cleo.post_call(Server.steps.change(finale, span, "", seen))
      if is_accepted(reply, span.last <= chart.length) { chart.change(span) }
    }
    :edit_section(is_reworded, meaning, ends) => {
      span = between(ends)
      placed = verse(company) else return
      steps = if is_reworded { "{chart.description}x" } else { chart.description }
      (rewrite, is_fair): (Rewrite?, Bool) = match meaning {
        :unsaid => (none, not is_reworded)
        :wording => (some(:wording), true)
        :new_steps => (some(:new_steps(NewSteps { span, note: "" })), span.last <= chart.length)
      }

      edited = Edit.of(placed.section, Section { ..placed.section, steps })
      reply = cleo.post_call(Server.sections.update(finale, placed.id, edited, rewrite, seen))
      if not is_accepted(reply, is_fair) { return }
      chart.description = steps
      if meaning is :new_steps { chart.change(span) }
    }
    :resize(length) => {
      company.resize_to(length)
      if length == chart.length { return }
      chart.change(Span(min(length, chart.length) + 1, max(length, chart.length)))
      chart.length = length
      chart.queue.retain(((_, asked)) => asked.first <= length)
      chart.queue =
        chart.queue.map(((name, asked)) => (name, Span(asked.first, min(asked.last, length))))
    }
    :recut(splice, ends) => {
      span = between(ends)
      var columns = counts_in(Span(1, chart.length))
      is_fair = match splice {
        :put_in => span.first <= chart.length + 1
        :cut => span.last <= chart.length and counts_in(span) != columns
      }

      reply = cleo.post_call(Server.recuts.make(finale, Recut { splice, span }, "", seen))
      if not is_accepted(reply, is_fair) { return }
      match splice {
        :put_in => for count in counts_in(span) { columns.insert(count - 1, 0) }
        :cut => columns.retain(count => not span.has(count))
      }

      chart.copy_out(columns, span.first)
    }
    :recast(name) => if chart.cast.swap_remove(name) {
      cleo.send(Server.casting.remove(finale, dancers[Int(name)].id))
      chart.queue.retain(request => request.0 != name)
    } else {
      cleo.send(Server.casting.add(finale, [dancers[Int(name)].id]))
      chart.cast.add(name)
    }
    :mark_out(name) => {
      cleo.send(Server.absences.mark_out(dancers[Int(name)].id, Clock.now() + 10m))
      chart.out.add(name)
    }
    :pass_time => {
      wait(10m)
      chart.out.clear()
    }
    :restart => {
      kill()
      start([])
    }
  }
}

// Expects the call to work if it's fair, and otherwise to be refused with no fault of the server's.
fn is_accepted(reply: scenarios.Reply, is_fair: Bool) -> Bool {
  expect reply.status() / 100 == if is_fair { 2 } else { 4 }
  is_fair
}

fn verse(company: Company) -> PlacedSection? {
  company.outline().sections.first_where(placed => placed.section.name == "Verse")
}

fn compare(company: Company, dancers: [Member], chart: WallChart) {
  shown = company.outline()
  expect shown.sections.map(placed => (Text(placed.section.name), placed.span)) == chart.sections()
  expect shown.sections.all(
    it => it.section.name != "Verse" or it.section.steps == chart.description
  )
  for needed in 1..=3 {
    plan = company.cleo.send(Server.shots.plan(company.finale, Shot { needed }))
    expect plan.span == chart.longest(needed)
    named = plan.rows.filter(row => row.is_in_stretch).map(row => row.name)
    expect named == if plan.span is some(span) { chart.performers(span) } else { [] }
  }

  for name in Name.all {
    dancer = dancers[Int(name)]
    expect dancer.client.send(Server.requests.waiting())
        .map(request => (request.span, request.has_new_steps))
      == chart.queue
        .filter(request => request.0 == name)
        .map(request => (request.1, chart.has_warning(name, request.1)))
    if not chart.cast.has(name) { continue }
    expect company.record(dancer).progress.gaps.flat_map(counts_in)
      == counts_in(Span(1, chart.length)).filter(count => not chart.ticks.has((name, count)))
    expect company.has_undo(dancer) == not chart.erased_from(name).is_empty()
  }
}

fn follow(actions: [Action]) {
  rehearse(it => {
    dancers = [it.ann, it.bo, hired("cy")]
    it.cleo.send(Server.casting.add(it.finale, [dancers[2].id]))
    var chart = WallChart {}
    for (name, first) in chart.starts { it.add_section(name, first) }
    it.resize_to(8)
    opening: [Action] = [:sign_off(:ann, :bo, (1, 6)), :sign_off(:bo, :cy, (3, 8))]
    for action in opening + actions {
      act(it, dancers, edit chart, action)
      compare(it, dancers, chart)
    }
  })
}

test "the server agrees with a wall chart after each step of a rehearsal" (actions: [Action; 24]) {
  set_time_limit(5m)
  follow(actions)
}

// Actions that are drawn one by one seldom fall in the orders below.

test "it agrees when counts are taken back while a screen is open" (
  rounds: [(Name, Name, Name, Ends, Ends); 6],
) {
  set_time_limit(5m)
  var actions = List<Action>()
  for (loser, one, other, taken, watched) in rounds {
    actions += [:open_screen, :take_back(loser, taken), :sign_off(one, other, watched)]
    actions += [:ask(one, watched), :answer_oldest(is_passed: true)]
  }

  follow(actions)
}

test "it agrees when something comes between a take-back and its undo" (
  rounds: [(Name, Ends, Ends, EarlyCount, Splice, Ends, Action); 3],
) {
  set_time_limit(5m)
  var actions = List<Action>()
  for (name, taken, asked, changed, splice, altered, other) in rounds {
    actions += [:open_screen, :sign_off_counts(name, [true; 8]), :take_back(name, taken)]
    actions += [:ask(name, asked), :change((changed, changed)), :recut(splice, altered), other]
    actions += [:undo(name), :undo(name)]
  }

  follow(actions)
}

test "it agrees when the routine is recut under requests and an open screen" (
  rounds: [(Name, Splice, Ends, Ends, Ends, Ends); 4],
) {
  set_time_limit(5m)
  var actions = List<Action>()
  for (name, splice, altered, asked, changed, watched) in rounds {
    actions += [:ask(name, asked), :change(changed), :open_screen, :recut(splice, altered)]
    actions += [:sign_off(name, name, watched), :open_screen, :sign_off(name, name, changed)]
  }

  follow(actions)
}
