test "spans overlap if they share a count, and not if they only meet" {
  expect Span(1, 8).overlaps(Span(8, 16)) and Span(4, 4).overlaps(Span(1, 8))
  expect not Span(1, 8).overlaps(Span(9, 16)) and not Span(9, 16).overlaps(Span(1, 8))
}

test "neighboring counts are joined into spans" {
  expect spans_of([]).is_empty() and spans_of([false, false]).is_empty()
  expect spans_of([true, true, false, false, true]) == [Span(1, 2), Span(5, 5)]
}

test "spans that meet are joined" {
  expect joined([Span(1, 2), Span(3, 3), Span(4, 8), Span(10, 12)]) == [Span(1, 8), Span(10, 12)]
}

test "spans are described in words" {
  expect describe([Span(5, 5)]) == "count 5"
  expect describe([Span(1, 8), Span(12, 12)]) == "counts 1–8, 12"
}
