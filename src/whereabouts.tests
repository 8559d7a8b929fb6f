// Where the record says that earlier counts are now, against a list that names each count's steps.
import server/scenarios
import ../share/counts
import ../share/counts { Span }
import ../share/renumbering { Recut, Splice }
import ./company { Company, passing, rehearse }
import ./sign_offs { SignOff }
import ./steps

with scenarios

type EarlyCount = Int where 1 <= it <= 10
type Ends = (EarlyCount, EarlyCount)

type Event =
  | resize(EarlyCount)
  | recut(Splice, Ends)
  | change(Ends)
  | sign_off(Ends, passed_to: EarlyCount)

// `names` has a name for each count, which is never used again. `changes` has those that each
// change was about, and `sign_offs` has those that were watched and passed.
type Score {
  names: List<Int> = List.filled_by(8, i => i),
  next_name: Int = 8,
  changes: List<List<Int>> = [],
  sign_offs: List<(List<Int>, List<Int>)> = [],
  has_recut: Bool = false,
}

fn Score.names_on(self, span: Span) -> List<Int> { @names[span.first - 1..span.last] }

fn Score.put_in(edit self, span: Span) {
  for count in span.first..=span.last {
    @names.insert(count - 1, @next_name)
    @next_name += 1
  }

  @changes.push(@names_on(span))
}

fn Score.cut(edit self, span: Span) {
  @changes.push(@names_on(span))
  @names.remove_range(span.first - 1, span.last)
}

fn Score.find(self, names: [Int]) -> List<Span> {
  counts.spans_of(@names.map(name => names.has(name)))
}

fn Score.inside(self, ends: Ends) -> Span {
  (one, other) = (min(ends.0, @names.size), min(ends.1, @names.size))
  Span(min(one, other), max(one, other))
}

fn happen(company: Company, edit score: Score, event: Event) {
  length = score.names.size
  match event {
    :resize(wanted) => {
      company.resize_to(wanted)
      if wanted < length { score.cut(Span(wanted + 1, length)) }
      if wanted > length { score.put_in(Span(length + 1, wanted)) }
    }
    :recut(splice, ends) => {
      span = score.inside(ends)
      if splice is :cut and span.length() == length { return }
      company.recut(Recut { splice, span })
      if splice is :cut { score.cut(span) } else { score.put_in(span) }
      score.has_recut = true
    }
    :change(ends) => {
      company.change(score.inside(ends))
      score.changes.push(score.names_on(score.inside(ends)))
    }
    :sign_off(ends, passed_to) => {
      watched = score.inside(ends)
      passed = Span(watched.first, passed_to.clamp(watched.first, watched.last))
      sign_off = SignOff { ..passing(watched, company.revision()), passed: [passed] }
      company.ash.client.send(Server.sign_offs.give(company.finale, [company.ann.id], sign_off))
      score.sign_offs.push((score.names_on(watched), score.names_on(passed)))
    }
  }
}

// An entry that says where its counts are has to be right. One that doesn't has none that has
// moved.
fn Score.expect_true(self, said: List<Span>?, made_on: Span, names: [Int]) {
  if said is some(spans) {
    expect @has_recut and spans == @find(names)
  } else {
    expect names.all(name => {
      @names.find(name) is none
        or @names.find(name) == made_on.first - 1 + (names.find(name) else 0)
    })
  }
}

fn compare(company: Company, score: Score) {
  // The first change is the one that left 8 counts.
  for i, change in company.cleo.send(Server.steps.changes(company.finale)).reversed()[1..] {
    score.expect_true(change.moved_to, change.span, score.changes[i])
  }

  for i, ruling in company.record(company.ann).rulings.reversed() {
    (watched, passed) = score.sign_offs[i]
    score.expect_true(ruling.watched_moved_to, ruling.watched, watched)
    expect (ruling.moved_to is none) == (ruling.watched_moved_to is none)
    score.expect_true(ruling.moved_to, ruling.spans[0], passed)
  }
}

test "the record says just where each entry's surviving counts are" (events: [Event; 12]) {
  set_time_limit(2m)
  rehearse(it => {
    it.resize_to(8)
    var score = Score {}
    opening: [Event] = [:sign_off((1, 8), 4)]
    for event in opening + events {
      happen(it, edit score, event)
      compare(it, score)
    }
  })
}
