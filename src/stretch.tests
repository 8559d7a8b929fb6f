// Makes a dancer who is cleared wherever the picture has a #.
fn drawn(picture: Str, is_lead: Bool = false, is_out: Bool = false) -> Dancer {
  standings = picture.bytes.map(c => if c == '#' { Standing.cleared } else { Standing.changed })
  Dancer(picture, standings, is_lead: is_lead, is_out: is_out)
}

const whole = Span(1, 8)

test "dancers can't hand over to each other in the middle of a stretch" {
  // Every count has two dancers, but no two are together for more than five.
  cast = [drawn("########"), drawn("###....."), drawn("...#####")]
  expect longest(cast, 1, whole) == whole
  expect longest(cast, 2, whole) == Span(4, 8)
  expect longest(cast, 3, whole) is none
  expect performers(cast, Span(4, 8)).map(dancer => dancer.id) == ["########", "...#####"]
}

test "the earlier of two equal stretches is chosen" {
  expect longest([drawn("###..###")], 1, whole) == Span(1, 3)
}

test "there's no stretch without enough dancers" {
  expect longest([], 1, whole) is none
  expect longest([drawn("########")], 2, whole) is none
}

test "a stretch has its leads, leaves out whoever is out, and stays in its range" {
  expect longest([drawn("######.."), drawn(".....###", is_lead: true)], 1, whole) == Span(6, 8)
  expect longest([drawn("######..", is_out: true), drawn(".....###")], 1, whole) == Span(6, 8)
  expect longest([drawn("########"), drawn("########", is_lead: true, is_out: true)], 1, whole)
    is none
  expect longest([drawn("####.###")], 1, Span(3, 20)) == Span(6, 8)
}

// Each bit of a row says whether that dancer is cleared on a count.
test "it agrees with trying every span, from the longest down" (rows: [u8; 4]) {
  needed = each(1..=4)
  cast = rows.map(
    row => drawn(List.filled_by(8, i => if ((row >> i) & 1) == 1 { "#" } else { "." }).join(""))
  )
  expect longest_for_each(cast, whole)[needed - 1] == longest(cast, needed, whole)
  for length in reverse 1..9 {
    for first in 1..=9 - length {
      mask = u8(((1 << length) - 1) << (first - 1))
      if rows.count(row => (row & mask) == mask) >= needed {
        expect longest(cast, needed, whole) == Span(first, first + length - 1)
        return
      }
    }
  }

  expect longest(cast, needed, whole) is none
}
