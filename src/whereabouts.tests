import test_tabs { css }
import server/scenarios { kill, start }
import ../share/counts
import ../share/counts { Span }
import ../share/renumbering { Recut, Splice, cutting, putting_in }
import ./company { Company, Member, passing, rehearse, with_sections }
import ./screens { shown_changes }
import ./sign_offs { SignOff }
import ./steps

with scenarios

fn shown_rulings(company: Company, dancer: Member) -> List<Text> {
  dancer.client.open_tab(company.page).texts(css(".rulings :is(strong, .moved)"))
}

test "the cast sees a recut, and a sign-off keeps its numbers and says where they went"
    with test_tabs {
  with_sections(it => {
    it.clear([it.ann], Span(1, 16))
    it.take_back(it.ann, Span(41, 44))
    it.clear([it.bo], Span(9, 40))
    it.recut(putting_in(8, after: 16))
    for _ in 0..2 {
      tab = it.bo.client.open_tab("{it.page}/steps")
      expect tab.texts(css(".changes li > div > *"))
        == ["Put in 8 counts after count 16", "New edit of the music", "Choreographer, now"]
      expect shown_rulings(it, it.bo) == ["Cleared counts 9–40", "Now counts 9–16, 25–48"]
      expect shown_rulings(it, it.ann)
        == ["Took back counts 41–44", "Now counts 49–52", "Cleared counts 1–16"]
      kill()
      start([])
    }

    // With the new counts cut again, everything is back in its place.
    it.recut(cutting(17, 24))
    expect shown_rulings(it, it.bo) == ["Cleared counts 9–40"]
    expect shown_changes(it)
      == ["Cut counts 17–24", "Put in 8 counts after count 16", "None of it is left"]
  })
}

test "a change says where its surviving counts are, short of the routine's end" with test_tabs {
  with_sections(it => {
    for span in [Span(45, 48), Span(1, 8)] { it.change(span) }
    it.recut(cutting(29, 36))
    expect shown_changes(it)
      == ["Cut counts 29–36", "Counts 1–8", "Counts 45–48", "Now counts 37–40"]
    it.recut(putting_in(1, after: 0))
    it.resize_to(38)
    expect shown_changes(it) == [
      "Counts 39–57", "Put in 1 count at the start", "Cut counts 29–36", "Counts 1–8",
      "Now counts 2–9", "Counts 45–48", "Now count 38",
    ]
  })
}

test "a sign-off says what's left of it, even if counts have been put back there" with test_tabs {
  with_sections(it => {
    (watched, passed, expected): (Span, List<Span>, Text) = each(
      (Span(33, 40), [Span(33, 40)], "None of it is left"),
      (Span(33, 40), [Span(33, 36)], "None of it is left"),
      (Span(57, 64), [], "Now counts 59–64"),
      (Span(25, 64), [Span(25, 28)], "Now counts 25–28 out of 25–28, 59–64"),
      (Span(25, 64), [Span(27, 60)], "Now counts 27–28, 59–60 out of 25–28, 59–64"),
      (Span(25, 40), [Span(33, 40)], "None of the cleared counts is left. The rest are now 25–28"),
    )
    sign_off = SignOff { ..passing(watched, 0), passed }
    it.ash.client.send(Server.sign_offs.give(it.finale, [it.ann.id], sign_off))
    made = shown_rulings(it, it.ann)
    for recut in [cutting(29, 58), putting_in(30, after: 28)] { it.recut(recut) }
    expect shown_rulings(it, it.ann) == made + [expected]
  })
}

test "counts that a shorter length has cut don't survive, even if it's made longer again"
    with test_tabs {
  with_sections(it => {
    it.clear([it.ann], Span(57, 64))
    it.clear([it.bo], Span(49, 64))
    it.resize_to(56)
    expect shown_rulings(it, it.bo) == ["Cleared counts 49–64"]
    if each(true, false) { it.resize_to(64) }
    it.recut(cutting(1, 8))
    it.resize_to(64)
    expect shown_rulings(it, it.ann) == ["Cleared counts 57–64", "None of it is left"]
    expect shown_rulings(it, it.bo) == ["Cleared counts 49–64", "Now counts 41–48"]
    expect it.cleared(it.ann).is_empty() and it.cleared(it.bo) == [Span(41, 48)]
    expect shown_changes(it).ends_with(["Counts 57–64", "None of it is left"])
  })
}

test "a recut that puts the numbers back doesn't bring back counts that were cut" with test_tabs {
  with_sections(it => {
    it.clear([it.ann], Span(49, 64))
    is_cut_first = each(true, false)
    if is_cut_first { it.resize_to(56) }
    for recut in [cutting(1, 8), putting_in(8, after: 0)] { it.recut(recut) }
    it.resize_to(56)
    expect shown_rulings(it, it.ann).get(1)
      == if is_cut_first { some("Now counts 49–56") } else { none }
  })
}

test "cleared counts that a shorter length has cut are gone, though no recut moved them"
    with test_tabs {
  with_sections(it => {
    sign_off = SignOff { ..passing(Span(41, 64), 0), passed: [Span(41, 48)] }
    it.ash.client.send(Server.sign_offs.give(it.finale, [it.ann.id], sign_off))
    it.recut(putting_in(8, after: 56))
    it.resize_to(44)
    expect shown_rulings(it, it.ann)[1] == "Now counts 41–44 out of 41–44"
  })
}

test "a change of steps cuts nothing, even with the note that a new length has" with test_tabs {
  with_sections(it => {
    it.clear([it.ann], Span(49, 64))
    it.cleo.send(
      Server.steps.change(it.finale, Span(57, 64), each("Cut from the end.", "Added at the end."))
    )
    it.recut(cutting(1, 8))
    expect shown_rulings(it, it.ann) == ["Cleared counts 49–64", "Now counts 41–56"]
  })
}

// ## Against a list that names each count's steps

type EarlyCount = Int where 1 <= it <= 10
type Ends = (EarlyCount, EarlyCount)

type Event =
  | resize(EarlyCount)
  | recut(Splice, Ends)
  | change(Ends)
  | sign_off(Ends, passed_to: EarlyCount)

// `names` has a name for each count, which is never used again. `changes` has those that each
// change was about, and `sign_offs` has those that were watched and passed.
type Score {
  names: List<Int> = List.filled_by(8, i => i),
  next_name: Int = 8,
  changes: List<List<Int>> = [],
  sign_offs: List<(List<Int>, List<Int>)> = [],
  has_recut: Bool = false,
}

fn Score.names_on(self, span: Span) -> List<Int> { @names[span.first - 1..span.last] }

fn Score.put_in(edit self, span: Span) {
  for count in span.first..=span.last {
    @names.insert(count - 1, @next_name)
    @next_name += 1
  }

  @changes.push(@names_on(span))
}

fn Score.cut(edit self, span: Span) {
  @changes.push(@names_on(span))
  @names.remove_range(span.first - 1, span.last)
}

fn Score.find(self, names: [Int]) -> List<Span> {
  counts.spans_of(@names.map(name => names.has(name)))
}

fn Score.inside(self, ends: Ends) -> Span {
  (one, other) = (min(ends.0, @names.size), min(ends.1, @names.size))
  Span(min(one, other), max(one, other))
}

fn happen(company: Company, edit score: Score, event: Event) {
  length = score.names.size
  match event {
    :resize(wanted) => {
      company.resize_to(wanted)
      if wanted < length { score.cut(Span(wanted + 1, length)) }
      if wanted > length { score.put_in(Span(length + 1, wanted)) }
    }
    :recut(splice, ends) => {
      span = score.inside(ends)
      if splice is :cut and span.length() == length { return }
      company.recut(Recut { splice, span })
      if splice is :cut { score.cut(span) } else { score.put_in(span) }
      score.has_recut = true
    }
    :change(ends) => {
      company.change(score.inside(ends))
      score.changes.push(score.names_on(score.inside(ends)))
    }
    :sign_off(ends, passed_to) => {
      watched = score.inside(ends)
      passed = Span(watched.first, passed_to.clamp(watched.first, watched.last))
      sign_off = SignOff { ..passing(watched, company.revision()), passed: [passed] }
      company.ash.client.send(Server.sign_offs.give(company.finale, [company.ann.id], sign_off))
      score.sign_offs.push((score.names_on(watched), score.names_on(passed)))
    }
  }
}

// An entry that says where its counts are has to be right. One that doesn't has none that has
// moved.
fn Score.expect_true(self, said: List<Span>?, made_on: Span, names: [Int]) {
  if said is some(spans) {
    expect @has_recut and spans == @find(names)
  } else {
    expect names.all(name => {
      @names.find(name) is none
        or @names.find(name) == made_on.first - 1 + (names.find(name) else 0)
    })
  }
}

fn compare(company: Company, score: Score) {
  // The first change is the one that left 8 counts.
  for i, change in company.cleo.send(Server.steps.changes(company.finale)).reversed()[1..] {
    score.expect_true(change.whereabouts?.spans, change.span, score.changes[i])
  }

  for i, ruling in company.record(company.ann).rulings.reversed() {
    (watched, passed) = score.sign_offs[i]
    said = ruling.whereabouts
    score.expect_true(said?.spans, ruling.spans[0], passed)
    if passed == watched {
      expect said is none or said?.out_of == []
    } else {
      score.expect_true(said?.out_of, ruling.watched, watched)
    }
  }
}

test "the record says just where each entry's surviving counts are" (events: [Event; 12]) {
  set_time_limit(2m)
  rehearse(it => {
    it.resize_to(8)
    var score = Score {}
    opening: [Event] = [:sign_off((1, 8), 4)]
    for event in opening + events {
      happen(it, edit score, event)
      compare(it, score)
    }
  })
}
