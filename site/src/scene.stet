// Finds the color of one pixel, by following it in through frames and mirrors.
//
// A pixel passes only through the openings that it sees, so its cost grows with its depth, and not
// with the number of rooms on the screen. That's why the nesting needs no limit but the pixel
// itself.
//
// The painter comes first, and ends with `follow`. All that's after that is only for its proof.
import ./art/color { Color }
import ./art/drawing { Drawing, Opening, Shape }
import ./grid { Grid, is_front_to_back, near_misses_nothing }
import ./plane { Point }

// This is the longest way across a room of 800 by 600. The claims spell out 1000.0 on purpose, so
// that a smaller number here would break them, and not weaken them.
const room_diagonal = 1000.0

// A room that's ready to be painted. From far enough away, it's just its `tone`.
pub type Interior { shapes: List<Shape>, tone: Color, grids: List<Grid> }
  claim every grid in @grids { grid.lists_all(@shapes) }
  // Some grid serves for any pixel, until the whole room is smaller than it.
  claim @grids.last() is some(coarsest) and coarsest.widest_pixel >= 1000.0

pub fn Interior.new(drawing: Drawing, tone: Color) -> Interior {
  fineness = [(10, 3.0), (16, 10.0), (25, 30.0), (50, 90.0), (100, 270.0), (800, room_diagonal)]
  grids = fineness.map(((cell_size, pixel)) => Grid(drawing.shapes, cell_size, pixel))
  Interior { shapes: drawing.shapes, tone, grids }
}

fn Interior.near(self, ray: Ray) -> [Int] {
  claim is_front_to_back(result)
  claim if ray.pixel <= 1000.0 {
    every position, shape in @shapes {
      if @is_close(shape, ray) { result.has(position) }
    }
  }

  for grid in @grids {
    proof near_misses_nothing(grid, @shapes, ray.point)
    if ray.pixel <= grid.widest_pixel { return grid.near(ray.point) }
  }

  []
}

// Where a pixel has got to, and how wide it is there.
pub data Ray { room: Int, point: Point, pixel: F64 }

fn Ray.through(self, opening: Opening) -> Ray {
  point = opening.inward.apply(@point)
  Ray {
    room: opening.room,
    point: if opening.swaps_sides { point.mirrored() } else { point },
    pixel: @pixel * opening.inward.factor.length(),
  }
}

// The paint that a pixel has met so far, and the share of it that can still see further.
data Ink { color: Color = Color {}, clear: F64 = 1.0 }

fn Ink.add(edit self, color: Color, coverage: F64) {
  @color += color * (coverage * @clear)
  @clear *= 1.0 - coverage
}

// Whatever is behind could change a color by only about a quarter of one level in 255.
fn Ink.is_opaque(self) -> Bool { @clear < 0.001 }

pub fn color_seen(rooms: [Interior], start: Ray) -> Color { follow(rooms, start, 1.0) }

// Returns the paint that this share of a pixel meets, in the ray's room and in all that are beyond.
fn follow(rooms: [Interior], ray: Ray, share: F64) -> Color {
  require 0 <= ray.room < rooms.size

  spec visit = Visit { ray, share }

  // Until the room is smaller than the pixel, it goes into every picture that isn't hidden from it.
  claim if ray.pixel <= 1000.0 { rooms[ray.room].is_explored(visit) }

  // However deep it goes, it enters no picture that it misses.
  claim every follow(_, end, part) returned _ {
    gets_to(rooms, visit, Visit { ray: end, share: part })
  }

  room = rooms[ray.room]
  if ray.pixel > room_diagonal { return room.tone * share }
  var ink = Ink { clear: share }
  near = room.near(ray)
  for done, position in near {
    invariant identical(ink.clear, room.clear_behind(near[..done], visit))
    invariant every i in 0..done {
      if is_seen_through(room.shapes[near[i]], ray) { room.is_entered(near[i], visit) }
    }

    shape = room.shapes[position]
    coverage = shape.coverage(ray.point, ray.pixel)
    if coverage == 0.0 { continue }
    if shape.opening is some(opening) {
      spec next = Visit { ray: ray.through(opening), share: coverage * ink.clear }
      prove are_in_front(near[..done], position)
      proof gets_further(rooms, visit, next)
      ink.color += follow(rooms, ray.through(opening), coverage * ink.clear)
      ink.clear *= 1.0 - coverage
    } else {
      ink.add(shape.color_at(ray.point), coverage)
    }

    prove identical(ink.clear, room.clear_behind(near[..done + 1], visit))
    if ink.is_opaque() { break }
  }

  ink.add(room.tone, 1.0)
  ink.color
}

// What the claims above mean: first for one room, and then for any depth.

// A pixel as it comes into a room, with the share of it that's still clear.
spec data Visit { ray: Ray, share: F64 }

// A shape is close to a pixel unless a grid that serves for the pixel finds it out of reach.
spec fn Interior.is_close(self, shape: Shape, ray: Ray) -> Bool {
  every grid in @grids {
    if ray.pixel <= grid.widest_pixel { grid.reaches(shape, ray.point) }
  }
}

spec fn is_seen_through(shape: Shape, ray: Ray) -> Bool {
  shape.opening is not none and shape.coverage(ray.point, ray.pixel) != 0.0
}

// The share of the pixel that's still clear behind these shapes.
spec fn Interior.clear_behind(self, positions: [Int], visit: Visit) -> F64 {
  position = positions.last() else return visit.share
  before = @clear_behind(positions[..positions.size - 1], visit)
  shape = @shapes.get(position) else return before
  coverage = shape.coverage(visit.ray.point, visit.ray.pixel)
  if coverage == 0.0 { before } else { before * (1.0 - coverage) }
}

// Only what's in front of a shape can hide it. The wall behind a picture doesn't count.
spec fn are_in_front(front: [Int], position: Int) -> Bool {
  is_front_to_back(front) and every other in front { other > position }
}

spec fn Interior.hides(self, position: Int, visit: Visit) -> Bool {
  any front: List<Int> {
    are_in_front(front, position) and @clear_behind(front, visit) < 0.001
  }
}

// Whether `next` is the pixel beyond this shape's opening, with all that what's in front leaves
// clear.
spec fn Interior.opens_onto(self, position: Int, visit: Visit, next: Visit) -> Bool {
  ray = visit.ray
  @shapes.get(position) is some(shape)
    and shape.opening is some(opening)
    and identical(next.ray, ray.through(opening))
    and any front: List<Int> {
      are_in_front(front, position)
        and identical(
          next.share,
          shape.coverage(ray.point, ray.pixel) * @clear_behind(front, visit),
        )
    }
}

// Whether the painter has followed the pixel through this shape.
spec fn Interior.is_entered(self, position: Int, visit: Visit) -> Bool {
  any follow(_, ray, share) returned _ { @opens_onto(position, visit, Visit { ray, share }) }
}

spec fn Interior.is_explored(self, visit: Visit) -> Bool {
  every position, shape in @shapes {
    if @is_close(shape, visit.ray) and is_seen_through(shape, visit.ray) {
      @is_entered(position, visit) or @hides(position, visit)
    }
  }
}

// Whether the pixel touches a picture that takes it to `next`.
spec fn leads_to(rooms: [Interior], from: Visit, next: Visit) -> Bool {
  rooms.get(from.ray.room) is some(room) and any position, shape in room.shapes {
    is_seen_through(shape, from.ray) and room.opens_onto(position, from, next)
  }
}

// Whether the pixel gets to `end` through this many pictures, and touches each one of them.
spec fn reaches(rooms: [Interior], from: Visit, end: Visit, pictures: Int) -> Bool {
  if pictures <= 0 { return identical(from, end) }
  any next: Visit {
    leads_to(rooms, from, next) and reaches(rooms, next, end, pictures - 1)
  }
}

// Unlike an Int, this has no limit.
spec data Depth { pictures: Int }

spec fn gets_to(rooms: [Interior], from: Visit, end: Visit) -> Bool {
  any depth: Depth {
    depth.pictures > 0 and reaches(rooms, from, end, depth.pictures)
  }
}

proof fn gets_further(rooms: [Interior], from: Visit, next: Visit) {
  require leads_to(rooms, from, next)
  claim gets_to(rooms, from, next)
  claim every end: Visit {
    if gets_to(rooms, next, end) { gets_to(rooms, from, end) }
  }

  gets_to_depth(rooms, from, next, next, Depth { pictures: 1 })
  prove every end: Visit {
    every depth: Depth {
      if depth.pictures > 0 and reaches(rooms, next, end, depth.pictures) {
        gets_to(rooms, from, end)
      }
    }
  } by {
    gets_to_depth(rooms, from, next, end, Depth { pictures: depth.pictures + 1 })
  }
}

// This gives the prover the depth to try.
proof fn gets_to_depth(rooms: [Interior], from: Visit, next: Visit, end: Visit, depth: Depth) {
  require leads_to(rooms, from, next)
  require depth.pictures > 0 and reaches(rooms, next, end, depth.pictures - 1)
  claim gets_to(rooms, from, end)
}
