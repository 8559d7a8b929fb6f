import ./clearance { ruling_on }

test "a ruling that would sort before its dancer's last is noticed" {
  var db = State {}
  ruling = ruling_on(Span(1, 8), 0)
  add(edit db, "finale", ["bo"], "2", ruling)
  add(edit db, "finale", ["ann"], "1", ruling)
  expect has_later_ruling(db, ("finale", "bo", "1"))
  expect not has_later_ruling(db, each(("finale", "bo", "3"), ("encore", "bo", "1")))
}
