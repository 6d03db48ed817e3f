// Shares things out among rows, so that none hides another.

// The part of a row that something needs.
pub data Span { from: F64, to: F64 }

fn Span.overlaps(self, other: Span) -> Bool { not (@to <= other.from or other.to <= @from) }

// Gives each span in turn the first row that has room for it.
pub fn rows_for(spans: [Span]) -> List<Int> {
  claim result.size == spans.size and result.all(row => row >= 0)
  claim every later in 0..spans.size {
    every earlier in 0..later {
      result[earlier] != result[later]
        or spans[earlier].to <= spans[later].from
        or spans[later].to <= spans[earlier].from
    }
  }

  // Nothing leaves the first row unless something's in its way.
  claim every later in 0..spans.size {
    result[later] == 0 or any earlier in 0..later { spans[earlier].overlaps(spans[later]) }
  }

  var rows = List<Int>()
  for index, span in spans { rows.push(first_free_row(spans[..index], rows, span)) }

  rows
}

fn first_free_row(placed: [Span], rows: [Int], span: Span) -> Int {
  require rows.size == placed.size
  claim result >= 0
  claim every index, other in placed { rows[index] != result or not other.overlaps(span) }
  claim result == 0 or placed.any(other => other.overlaps(span))

  var taken = Set<Int>()
  for index, other in placed {
    invariant every done in 0..index { taken.has(rows[done]) or not placed[done].overlaps(span) }
    invariant not taken.has(0) or placed.any(each_one => each_one.overlaps(span))

    if other.overlaps(span) { taken.add(rows[index]) }
  }

  var row = 0
  while taken.has(row) { row += 1 }

  row
}

test "a span goes back up as soon as there's room, and may touch its neighbor" {
  spans = [(0.0, 4.0), (1.0, 5.0), (2.0, 6.0), (4.0, 8.0), (5.5, 9.0), (-3.0, -1.0)]
  expect rows_for(spans.map(((from, to)) => Span { from, to })) == [0, 1, 2, 0, 1, 0]
}
