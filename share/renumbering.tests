pub fn putting_in(amount: Int, after: Int) -> Recut {
  Recut { splice: :put_in, span: Span(after + 1, after + amount) }
}

pub fn cutting(first: Int, last: Int) -> Recut { Recut { splice: :cut, span: Span(first, last) } }

test "counts that are put in push the later ones along, and split a span around them" {
  eight = putting_in(8, after: 16)
  expect eight.moved([Span(1, 16), Span(17, 17)]) == [Span(1, 16), Span(25, 25)]
  expect eight.moved([Span(9, 40)]) == [Span(9, 16), Span(25, 48)]
  expect eight.moved([Span(3_990, 4_000), Span(3_993, 4_000)]) == [Span(3_998, 4_000)]
  expect [16, 17, 24, 25].map(count => eight.source(count)) == [some(16), none, none, some(17)]
}

test "a cut pulls the later counts back" {
  eight = cutting(29, 36)
  expect eight.moved([Span(1, 28), Span(29, 36), Span(37, 44)]) == [Span(1, 28), Span(29, 36)]
  expect eight.moved([Span(28, 37)]) == [Span(28, 28), Span(29, 29)]
  expect [28, 29].map(count => eight.source(count)) == [some(28), some(37)]
}
