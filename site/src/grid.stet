// Lists the shapes near each part of a room, so that a pixel needn't try them all.
import ./art/drawing { Shape }
import ./piece { room_half_height, room_half_width }
import ./plane { Point }

const corner = Point(-F64(room_half_width), -F64(room_half_height))

pub type Grid {
  // The grid serves for pixels up to this wide.
  pub readonly widest_pixel: F64,
  cell_size: F64,
  columns: Int,
  rows: Int,
  cells: List<List<Int>>,
}

pub fn Grid.new(shapes: [Shape], cell_size: Int, widest_pixel: F64) -> Grid {
  columns = (2 * room_half_width).ceil_div(cell_size)
  rows = (2 * room_half_height).ceil_div(cell_size)
  cells = List.filled(columns * rows, List<Int>())
  var grid = Grid { widest_pixel, cell_size: F64(cell_size), columns, rows, cells }
  for position, shape in reverse shapes { grid.add(position, shape) }

  grid
}

fn Grid.add(edit self, position: Int, shape: Shape) {
  margin = max(@widest_pixel, shape.blur) / 2.0
  half_diagonal = @cell_size * 0.71
  (low, high) = shape.figure.bounds(margin)
  for row in @row_of(low)..=@row_of(high) {
    for column in @column_of(low)..=@column_of(high) {
      middle = corner + (Point(F64(column), F64(row)) + 0.5) * @cell_size
      if shape.may_touch(middle, half_diagonal, @widest_pixel) {
        @cells[row * @columns + column].push(position)
      }
    }
  }
}

fn Grid.column_of(self, point: Point) -> Int {
  ((point.x - corner.x) / @cell_size).to_int_clamped(0, @columns - 1)
}

fn Grid.row_of(self, point: Point) -> Int {
  ((point.y - corner.y) / @cell_size).to_int_clamped(0, @rows - 1)
}

// The positions of the shapes that may touch a pixel at this point, from front to back.
pub fn Grid.near(self, point: Point) -> [Int] {
  @cells[@row_of(point) * @columns + @column_of(point)]
}
