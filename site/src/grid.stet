// Lists the shapes near each part of a room, so that a pixel needn't try them all.
import ./art/drawing { Shape }
import ./piece { room_half_height, room_half_width }
import ./plane { Point }

const corner = Point(-F64(room_half_width), -F64(room_half_height))

pub type Grid {
  // The grid serves for pixels up to this wide.
  pub readonly widest_pixel: F64,
  cell_size: F64,
  columns: Int,
  rows: Int,
  cells: List<List<Int>>,
}
  claim 0 < @rows <= 600 and 0 < @columns <= 800 and @cells.size == @rows * @columns
  claim every cell in @cells { is_front_to_back(cell) }

pub spec fn is_front_to_back(positions: [Int]) -> Bool {
  every later in 0..positions.size {
    every earlier in 0..later { positions[earlier] > positions[later] }
  }
}

// Whether a shape's bounds and its outline both come within half a pixel of a cell.
spec fn Grid.reaches_cell(self, shape: Shape, row: Size, column: Size) -> Bool {
  (low, high) = shape.figure.bounds(max(@widest_pixel, shape.blur) / 2.0)
  middle = corner + (Point(F64(column), F64(row)) + 0.5) * @cell_size
  @row_of(low) <= row <= @row_of(high)
    and @column_of(low) <= column <= @column_of(high)
    and shape.may_touch(middle, @cell_size * 0.71, @widest_pixel)
}

pub spec fn Grid.reaches(self, shape: Shape, point: Point) -> Bool {
  @reaches_cell(shape, @row_of(point), @column_of(point))
}

// Whether the shape is listed in each cell that it reaches, among the first `count`.
spec fn Grid.lists(self, position: Int, shape: Shape, count: Int) -> Bool {
  every cell in 0..min(count, @cells.size) {
    if @reaches_cell(shape, cell / @columns, cell % @columns) { @cells[cell].has(position) }
  }
}

pub spec fn Grid.lists_all(self, shapes: [Shape]) -> Bool {
  every position, shape in shapes { @lists(position, shape, @cells.size) }
}

pub fn Grid.new(shapes: [Shape], cell_size: Int, widest_pixel: F64) -> Grid {
  require cell_size > 0
  claim identical(result.widest_pixel, widest_pixel) and result.lists_all(shapes)

  columns = (2 * room_half_width).ceil_div(cell_size)
  rows = (2 * room_half_height).ceil_div(cell_size)
  cells = List.filled(columns * rows, List<Int>())
  var grid = Grid { widest_pixel, cell_size: F64(cell_size), columns, rows, cells }
  for position, shape in reverse shapes { grid.add(position, shape) }

  grid
}

// The cells are as they were, except that any of the first `count` may have gained this position.
spec fn has_gained(before: [List<Int>], after: [List<Int>], position: Int, count: Int) -> Bool {
  after.size == before.size and every i, cell in before {
    after[i] == cell or (i < count and after[i] == cell + [position])
  }
}

fn Grid.add(edit self, position: Int, shape: Shape) {
  proved require every cell in @cells {
    every other in cell { other > position }
  }

  claim @lists(position, shape, @cells.size)
  claim identical(self, Grid { ..old self, cells: @cells })
  claim has_gained(old @cells, @cells, position, @cells.size)

  margin = max(@widest_pixel, shape.blur) / 2.0
  half_diagonal = @cell_size * 0.71
  (low, high) = shape.figure.bounds(margin)
  for row in @row_of(low)..=@row_of(high) {
    // Only the cells change, so what a shape reaches stays the same.
    invariant identical(self, Grid { ..old self, cells: @cells })
    invariant has_gained(old @cells, @cells, position, row * @columns)
    invariant @lists(position, shape, row * @columns)

    for column in @column_of(low)..=@column_of(high) {
      // The same holds partway along a row.
      invariant identical(self, Grid { ..old self, cells: @cells })
      invariant has_gained(old @cells, @cells, position, row * @columns + column)
      invariant @lists(position, shape, row * @columns + column)

      prove (row * @columns + column) / @columns == row
      prove (row * @columns + column) % @columns == column
      middle = corner + (Point(F64(column), F64(row)) + 0.5) * @cell_size
      if shape.may_touch(middle, half_diagonal, @widest_pixel) {
        @cells[row * @columns + column].push(position)
      }
    }
  }
}

fn Grid.column_of(self, point: Point) -> Int {
  ((point.x - corner.x) / @cell_size).to_int_clamped(0, @columns - 1)
}

fn Grid.row_of(self, point: Point) -> Int {
  ((point.y - corner.y) / @cell_size).to_int_clamped(0, @rows - 1)
}

// The positions of the shapes that may touch a pixel at this point, from front to back.
pub fn Grid.near(self, point: Point) -> [Int] {
  claim is_front_to_back(result)

  @cells[@row_of(point) * @columns + @column_of(point)]
}

pub proof fn near_misses_nothing(grid: Grid, shapes: [Shape], point: Point) {
  require grid.lists_all(shapes)
  claim every position, shape in shapes {
    if grid.reaches(shape, point) { grid.near(point).has(position) }
  }

  cell = grid.row_of(point) * grid.columns + grid.column_of(point)
  prove cell / grid.columns == grid.row_of(point) and cell % grid.columns == grid.column_of(point)
}
