// Finds the points that are near a place, without looking at all of them.
import bytes { Bytes }
import ./point { Point }

// The grid wraps round after this many cells each way, so it covers the whole plane.
const side = 128

const no_point = -1

// Each cell has a linked list of its points' numbers.
pub type Grid { cell_size: F64, firsts: List<i32>, nexts: List<i32> = [] }
pub Grid is Bytes

pub fn Grid.new(cell_size: F64) -> Grid {
  Grid { cell_size, firsts: List.filled(side * side, i32(no_point)) }
}

pub fn Grid.clear(edit self) {
  @firsts.fill(no_point)
  @nexts.clear()
}

// Points are numbered from zero, in the order that they're added.
pub fn Grid.add(edit self, point: Point) {
  cell = cell_at(@line_of(point.x), @line_of(point.y))
  @nexts.push(@firsts[cell])
  @firsts[cell] = i32(@nexts.size - 1)
}

// Visits every point that's within `reach`, and some that aren't.
pub fn Grid.visit_near(self, point: Point, reach: F64, visit: fn(Int)) {
  for row in @line_of(point.y - reach)..=@line_of(point.y + reach) {
    for column in @line_of(point.x - reach)..=@line_of(point.x + reach) {
      var number = @firsts[cell_at(column, row)]
      while number != no_point {
        visit(number)
        number = @nexts[number]
      }
    }
  }
}

fn Grid.line_of(self, coordinate: F64) -> Int { (coordinate / @cell_size).floor().to_int_clamped() }

fn cell_at(column: Int, row: Int) -> Int { row.floor_mod(side) * side + column.floor_mod(side) }
