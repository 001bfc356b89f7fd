// Finds the color of one pixel, by following it in through frames and mirrors.
//
// A pixel passes through one opening in each room, so its cost grows with its depth, and not with
// the number of rooms on the screen. That's why the nesting needs no limit but the pixel itself.
import ./art/color { Color }
import ./art/drawing { Drawing, Opening, Shape }
import ./grid { Grid }
import ./plane { Point }

// This is the longest way across a room of 800 by 600.
const room_diagonal = 1000.0

// A room that's ready to be painted. From far enough away, it's just its `tone`.
pub type Interior { shapes: List<Shape>, tone: Color, grids: List<Grid> }

pub fn Interior.new(drawing: Drawing, tone: Color) -> Interior {
  fineness = [(10, 3.0), (25, 12.0), (100, 60.0), (800, room_diagonal)]
  grids = fineness.map(((cell_size, pixel)) => Grid(drawing.shapes, cell_size, pixel))
  Interior { shapes: drawing.shapes, tone, grids }
}

fn Interior.near(self, ray: Ray) -> [Int] {
  for grid in @grids {
    if ray.pixel <= grid.widest_pixel { return grid.near(ray.point) }
  }

  []
}

// Where a pixel has got to, and how wide it is there.
pub data Ray { room: Int, point: Point, pixel: F64 }

fn Ray.through(self, opening: Opening) -> Ray {
  point = opening.inward.apply(@point)
  Ray {
    room: opening.room,
    point: if opening.is_mirror { Point(-point.x, point.y) } else { point },
    pixel: @pixel * opening.inward.factor.length(),
  }
}

// The paint that a pixel has met so far, and the share of it that can still see further.
data Ink { color: Color = Color {}, clear: F64 = 1.0 }

fn Ink.add(edit self, color: Color, coverage: F64) {
  @color += color * (coverage * @clear)
  @clear *= 1.0 - coverage
}

// Whatever is behind could change a color by only about a quarter of one level in 255.
fn Ink.is_opaque(self) -> Bool { @clear < 0.001 }

pub fn color_seen(rooms: [Interior], start: Ray) -> Color {
  var ink = Ink {}
  last = follow(rooms, start, edit ink)
  ink.add(rooms[last.room].tone, 1.0)
  ink.color
}

spec fn meets_no_opening(room: Interior, ray: Ray) -> Bool {
  every position in room.near(ray) {
    room.shapes[position].opening is none
      or room.shapes[position].coverage(ray.point, ray.pixel) == 0.0
  }
}

// Returns where the pixel ends up.
fn follow(rooms: [Interior], start: Ray, edit ink: Ink) -> Ray {
  // Wherever another room can be seen, nesting stops only if this one is smaller than a pixel.
  claim result.pixel > 1000.0 or ink.is_opaque() or meets_no_opening(rooms[result.room], result)

  var ray = start
  loop {
    if ray.pixel > room_diagonal { return ray }
    ray = rooms[ray.room].cross(ray, edit ink) else return ray
  }
}

// Adds the paint that's in front, and returns the ray beyond if it goes in through an opening.
fn Interior.cross(self, ray: Ray, edit ink: Ink) -> Ray? {
  claim if result is none { ink.is_opaque() or meets_no_opening(self, ray) }

  near = @near(ray)
  for index, position in near {
    shape = @shapes[position]
    coverage = shape.coverage(ray.point, ray.pixel)
    if coverage == 0.0 { continue }
    if shape.opening is some(opening) {
      if coverage < 1.0 { ink.add(@flat_color(near[index + 1..], ray), 1.0 - coverage) }
      return ray.through(opening)
    }

    ink.add(shape.color_at(ray.point), coverage)
    if ink.is_opaque() { return none }
  }

  none
}

// A pixel on the edge of an opening also sees a little of the frame around it.
fn Interior.flat_color(self, positions: [Int], ray: Ray) -> Color {
  var ink = Ink {}
  for position in positions {
    shape = @shapes[position]
    if shape.opening is none {
      ink.add(shape.color_at(ray.point), shape.coverage(ray.point, ray.pixel))
    }

    if ink.is_opaque() { break }
  }

  ink.add(@tone, 1.0)
  ink.color
}
