// Finds the color of one pixel, by following it in through frames and mirrors.
//
// A pixel passes only through the openings that it sees, so its cost grows with its depth, and not
// with the number of rooms on the screen. That's why the nesting needs no limit but the pixel
// itself.
import ./art/color { Color }
import ./art/drawing { Drawing, Opening, Shape }
import ./grid { Grid, is_front_to_back, near_misses_nothing }
import ./plane { Point }

// This is the longest way across a room of 800 by 600.
const room_diagonal = 1000.0

// A room that's ready to be painted. From far enough away, it's just its `tone`.
pub type Interior { shapes: List<Shape>, tone: Color, grids: List<Grid> }
  claim every grid in @grids { grid.lists_all(@shapes) }
  // Some grid serves for any pixel, until the whole room is smaller than it.
  claim @grids.last() is some(coarsest) and coarsest.widest_pixel >= 1000.0

pub fn Interior.new(drawing: Drawing, tone: Color) -> Interior {
  fineness = [(10, 3.0), (16, 10.0), (25, 30.0), (50, 90.0), (100, 270.0), (800, room_diagonal)]
  grids = fineness.map(((cell_size, pixel)) => Grid(drawing.shapes, cell_size, pixel))
  Interior { shapes: drawing.shapes, tone, grids }
}

// A shape is close to a pixel unless a grid that serves for the pixel finds it out of reach.
spec fn Interior.is_close(self, shape: Shape, ray: Ray) -> Bool {
  every grid in @grids {
    if ray.pixel <= grid.widest_pixel { grid.reaches(shape, ray.point) }
  }
}

fn Interior.near(self, ray: Ray) -> [Int] {
  claim is_front_to_back(result)
  claim if ray.pixel <= 1000.0 {
    every position, shape in @shapes {
      if @is_close(shape, ray) { result.has(position) }
    }
  }

  for grid in @grids {
    proof near_misses_nothing(grid, @shapes, ray.point)
    if ray.pixel <= grid.widest_pixel { return grid.near(ray.point) }
  }

  []
}

// Where a pixel has got to, and how wide it is there.
pub data Ray { room: Int, point: Point, pixel: F64 }

fn Ray.through(self, opening: Opening) -> Ray {
  point = opening.inward.apply(@point)
  Ray {
    room: opening.room,
    point: if opening.is_mirror { point.mirrored() } else { point },
    pixel: @pixel * opening.inward.factor.length(),
  }
}

// The paint that a pixel has met so far, and the share of it that can still see further.
data Ink { color: Color = Color {}, clear: F64 = 1.0 }

fn Ink.add(edit self, color: Color, coverage: F64) {
  @color += color * (coverage * @clear)
  @clear *= 1.0 - coverage
}

// Whatever is behind could change a color by only about a quarter of one level in 255.
fn Ink.is_opaque(self) -> Bool { @clear < 0.001 }

pub fn color_seen(rooms: [Interior], start: Ray) -> Color { follow(rooms, start, 1.0) }

spec fn is_seen_through(shape: Shape, ray: Ray) -> Bool {
  shape.opening is not none and shape.coverage(ray.point, ray.pixel) != 0.0
}

// The share of a pixel that's still clear behind these shapes, if `clear` of it came into the room.
spec fn Interior.clear_behind(self, positions: [Int], ray: Ray, clear: F64) -> F64 {
  position = positions.last() else return clear
  before = @clear_behind(positions[..positions.size - 1], ray, clear)
  shape = @shapes.get(position) else return before
  coverage = shape.coverage(ray.point, ray.pixel)
  if coverage == 0.0 { before } else { before * (1.0 - coverage) }
}

// Only what's in front of a shape can hide it. The wall behind a picture doesn't count.
spec fn are_in_front(front: [Int], position: Int) -> Bool {
  is_front_to_back(front) and every other in front { other > position }
}

spec fn Interior.hides(self, position: Int, ray: Ray, clear: F64) -> Bool {
  any front: List<Int> {
    are_in_front(front, position) and @clear_behind(front, ray, clear) < 0.001
  }
}

// Whether the pixel has gone on through this shape, with all that what's in front leaves clear.
spec fn Interior.is_entered(self, position: Int, ray: Ray, clear: F64) -> Bool {
  @shapes.get(position) is some(shape)
    and shape.opening is some(opening)
    and any follow(_, next, share) returned _ {
      identical(next, ray.through(opening)) and any front: List<Int> {
        are_in_front(front, position)
          and identical(
            share,
            shape.coverage(ray.point, ray.pixel) * @clear_behind(front, ray, clear),
          )
      }
    }
}

spec fn Interior.is_explored(self, ray: Ray, clear: F64) -> Bool {
  every position, shape in @shapes {
    if @is_close(shape, ray) and is_seen_through(shape, ray) {
      @is_entered(position, ray, clear) or @hides(position, ray, clear)
    }
  }
}

// A pixel as it comes into a room, with the share of it that's still clear.
spec data Visit { ray: Ray, share: F64 }

// Whether the pixel touches a picture that takes it to `next`.
spec fn leads_to(rooms: [Interior], from: Visit, next: Visit) -> Bool {
  ray = from.ray
  rooms.get(ray.room) is some(room) and any position, shape in room.shapes {
    is_seen_through(shape, ray)
      and shape.opening is some(opening)
      and identical(next.ray, ray.through(opening))
      and any front: List<Int> {
        are_in_front(front, position)
          and identical(
            next.share,
            shape.coverage(ray.point, ray.pixel) * room.clear_behind(front, ray, from.share),
          )
      }
  }
}

// Whether the pixel gets to `end` through this many pictures, and touches each one of them.
spec fn reaches(rooms: [Interior], from: Visit, end: Visit, pictures: Int) -> Bool {
  if pictures <= 0 { return identical(from, end) }
  any next: Visit {
    leads_to(rooms, from, next) and reaches(rooms, next, end, pictures - 1)
  }
}

// Unlike an Int, this has no limit.
spec data Depth { pictures: Int }

spec fn gets_to(rooms: [Interior], from: Visit, end: Visit) -> Bool {
  any depth: Depth {
    depth.pictures > 0 and reaches(rooms, from, end, depth.pictures)
  }
}

proof fn gets_further(rooms: [Interior], from: Visit, next: Visit) {
  require leads_to(rooms, from, next)
  claim gets_to(rooms, from, next)
  claim every end: Visit {
    if gets_to(rooms, next, end) { gets_to(rooms, from, end) }
  }

  gets_to_depth(rooms, from, next, next, Depth { pictures: 1 })
  prove every end: Visit {
    every depth: Depth {
      if depth.pictures > 0 and reaches(rooms, next, end, depth.pictures) {
        gets_to(rooms, from, end)
      }
    }
  } by {
    gets_to_depth(rooms, from, next, end, Depth { pictures: depth.pictures + 1 })
  }
}

// This gives the prover the depth to try.
proof fn gets_to_depth(rooms: [Interior], from: Visit, next: Visit, end: Visit, depth: Depth) {
  require leads_to(rooms, from, next)
  require depth.pictures > 0 and reaches(rooms, next, end, depth.pictures - 1)
  claim gets_to(rooms, from, end)
}

// Returns the paint that this share of a pixel meets, in the ray's room and in all that are beyond.
fn follow(rooms: [Interior], ray: Ray, share: F64) -> Color {
  require 0 <= ray.room < rooms.size

  // Until the room is smaller than the pixel, it goes into every picture that isn't hidden from it.
  claim if ray.pixel <= 1000.0 { rooms[ray.room].is_explored(ray, share) }

  // However deep it goes, it enters no picture that it misses.
  claim every follow(_, end, part) returned _ {
    gets_to(rooms, Visit { ray, share }, Visit { ray: end, share: part })
  }

  room = rooms[ray.room]
  if ray.pixel > room_diagonal { return room.tone * share }
  var ink = Ink { clear: share }
  near = room.near(ray)
  for done, position in near {
    invariant identical(ink.clear, room.clear_behind(near[..done], ray, share))
    invariant every i in 0..done {
      if is_seen_through(room.shapes[near[i]], ray) { room.is_entered(near[i], ray, share) }
    }

    shape = room.shapes[position]
    coverage = shape.coverage(ray.point, ray.pixel)
    if coverage == 0.0 { continue }
    if shape.opening is some(opening) {
      spec next = Visit { ray: ray.through(opening), share: coverage * ink.clear }
      prove are_in_front(near[..done], position)
      proof gets_further(rooms, Visit { ray, share }, next)
      ink.color += follow(rooms, ray.through(opening), coverage * ink.clear)
      ink.clear *= 1.0 - coverage
    } else {
      ink.add(shape.color_at(ray.point), coverage)
    }

    prove identical(ink.clear, room.clear_behind(near[..done + 1], ray, share))
    if ink.is_opaque() { break }
  }

  ink.add(room.tone, 1.0)
  ink.color
}
