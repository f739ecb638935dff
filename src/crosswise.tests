import math { tau }
import ./pattern { Pattern }

fn order_of(positions: [Point]) -> List<Size> { order(Pattern(positions).offsets) }

// Coordinates are rounded, as a drawing's are.
fn circle(count: Int) -> List<Point> {
  List.filled_by(count, index => {
    angle = tau * F64(index) / F64(count)
    Point { x: (200.0 * angle.cos()).round_to(1), y: (200.0 * angle.sin()).round_to(1) }
  })
}

// Bolts are numbered along each row in turn.
fn grid(columns: Int, rows: Int) -> List<Point> {
  List.filled_by(columns * rows, index => Point {
    x: 40.0 * F64(index % columns),
    y: 50.0 * F64(index / columns),
  })
}

test "a circle is tightened in a star" {
  expect order_of(circle(5)) == [0, 2, 4, 1, 3]
  expect order_of(circle(8)) == [0, 4, 2, 6, 1, 5, 3, 7]
}

test "round a circle, each pair is opposite, and no bolt follows its neighbour" {
  count = each(5..41)
  bolts = order_of(circle(count))
  for step in 1..count {
    apart = (bolts[step] - bolts[step - 1]).abs()
    expect 1 < apart < count - 1
    if count % 2 == 0 and step % 2 == 1 { expect apart == count / 2 }
  }
}

test "a rectangle is tightened by its diagonals" { expect order_of(grid(2, 2)) == [0, 3, 1, 2] }

test "rows and grids are tightened from the middle outward" {
  expect order_of(grid(1, 1)) == [0]
  expect order_of(grid(5, 1)) == [2, 1, 3, 0, 4]
  expect order_of(grid(4, 2)) == [1, 6, 2, 5, 3, 4, 7, 0]
}

test "in a grid, each pair of bolts is opposite across the centre" {
  (columns, rows) = (each(1..8), each(1..8))
  count = columns * rows
  bolts = order_of(grid(columns, rows))
  for pair in bolts[count % 2..].chunks(2) { expect pair[0] + pair[1] == count - 1 }
}

test "any pattern gets an order that has each bolt once" (first: (i8, i8), others: List<(i8, i8)>) {
  positions = (others + [first]).map(((x, y)) => Point { x: F64(x), y: F64(y) })
  expect order_of(positions).sorted() == List.filled_by(positions.size, index => Size(index))
}
