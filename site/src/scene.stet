// Finds the color of one pixel, by following it in through frames and mirrors.
//
// A pixel passes through one opening in each room, so its cost grows with its depth, and not with
// the number of rooms on the screen. That's why the nesting needs no limit but the pixel itself.
import ./art/color { Color }
import ./art/drawing { Drawing, Opening, Shape }
import ./grid { Grid, is_front_to_back, near_misses_nothing }
import ./plane { Point }

// This is the longest way across a room of 800 by 600.
const room_diagonal = 1000.0

// A room that's ready to be painted. From far enough away, it's just its `tone`.
pub type Interior { shapes: List<Shape>, tone: Color, grids: List<Grid> }
  claim every grid in @grids { grid.lists_all(@shapes) }
  // Some grid serves for any pixel, until the whole room is smaller than it.
  claim @grids.last() is some(coarsest) and coarsest.widest_pixel >= 1000.0

pub fn Interior.new(drawing: Drawing, tone: Color) -> Interior {
  fineness = [(10, 3.0), (16, 10.0), (25, 30.0), (50, 90.0), (100, 270.0), (800, room_diagonal)]
  grids = fineness.map(((cell_size, pixel)) => Grid(drawing.shapes, cell_size, pixel))
  Interior { shapes: drawing.shapes, tone, grids }
}

// A shape is close to a pixel unless a grid that serves for the pixel finds it out of reach.
spec fn Interior.is_close(self, shape: Shape, ray: Ray) -> Bool {
  every grid in @grids {
    if ray.pixel <= grid.widest_pixel { grid.reaches(shape, ray.point) }
  }
}

fn Interior.near(self, ray: Ray) -> [Int] {
  claim is_front_to_back(result)
  claim if ray.pixel <= 1000.0 {
    every position, shape in @shapes {
      if @is_close(shape, ray) { result.has(position) }
    }
  }

  for grid in @grids {
    proof near_misses_nothing(grid, @shapes, ray.point)
    if ray.pixel <= grid.widest_pixel { return grid.near(ray.point) }
  }

  []
}

// Where a pixel has got to, and how wide it is there.
pub data Ray { room: Int, point: Point, pixel: F64 }

fn Ray.through(self, opening: Opening) -> Ray {
  point = opening.inward.apply(@point)
  Ray {
    room: opening.room,
    point: if opening.is_mirror { Point(-point.x, point.y) } else { point },
    pixel: @pixel * opening.inward.factor.length(),
  }
}

// The paint that a pixel has met so far, and the share of it that can still see further.
data Ink { color: Color = Color {}, clear: F64 = 1.0 }

fn Ink.add(edit self, color: Color, coverage: F64) {
  @color += color * (coverage * @clear)
  @clear *= 1.0 - coverage
}

// Whatever is behind could change a color by only about a quarter of one level in 255.
fn Ink.is_opaque(self) -> Bool { @clear < 0.001 }

pub fn color_seen(rooms: [Interior], start: Ray) -> Color {
  var ink = Ink {}
  last = follow(rooms, start, edit ink)
  ink.add(rooms[last.room].tone, 1.0)
  ink.color
}

spec fn is_seen_through(shape: Shape, ray: Ray) -> Bool {
  shape.opening is not none and shape.coverage(ray.point, ray.pixel) != 0.0
}

spec fn meets_no_opening(room: Interior, ray: Ray) -> Bool {
  every position in room.near(ray) {
    if room.shapes.get(position) is some(shape) { not is_seen_through(shape, ray) }
  }
}

// The share of a pixel that's still clear behind these shapes, if `clear` of it came into the room.
spec fn Interior.clear_behind(self, positions: [Int], ray: Ray, clear: F64) -> F64 {
  position = positions.last() else return clear
  before = @clear_behind(positions[..positions.size - 1], ray, clear)
  shape = @shapes.get(position) else return before
  coverage = shape.coverage(ray.point, ray.pixel)
  if coverage == 0.0 { before } else { before * (1.0 - coverage) }
}

// Only what's in front of a shape can hide it. The wall behind a picture doesn't count.
spec fn are_in_front(front: [Int], position: Int) -> Bool {
  is_front_to_back(front) and every other in front { other > position }
}

spec fn Interior.hides(self, position: Int, ray: Ray, clear: F64) -> Bool {
  any front: List<Int> {
    are_in_front(front, position) and @clear_behind(front, ray, clear) < 0.001
  }
}

spec fn Interior.hides_its_pictures(self, ray: Ray, clear: F64) -> Bool {
  every position, shape in @shapes {
    if @is_close(shape, ray) and is_seen_through(shape, ray) { @hides(position, ray, clear) }
  }
}

// Whether the pixel sees into a picture that takes it to `next`, with `share` of it left clear.
spec fn Interior.leads_to(self, ray: Ray, clear: F64, next: Ray, share: F64) -> Bool {
  any position, shape in @shapes {
    is_seen_through(shape, ray)
      and shape.opening is some(opening)
      and identical(next, ray.through(opening))
      and any front: List<Int> {
        are_in_front(front, position)
          and identical(
            share,
            shape.coverage(ray.point, ray.pixel) * @clear_behind(front, ray, clear),
          )
      }
  }
}

// Returns where the pixel ends up.
fn follow(rooms: [Interior], start: Ray, edit ink: Ink) -> Ray {
  // Wherever another room can be seen, nesting stops only if this one is smaller than a pixel.
  claim result.pixel > 1000.0 or ink.is_opaque() or meets_no_opening(rooms[result.room], result)
  claim result.pixel > 1000.0 or last cross(rooms, result, _) returned none

  var ray = start
  loop {
    if ray.pixel > room_diagonal { return ray }
    ray = cross(rooms, ray, edit ink) else return ray
  }
}

// An opening that a pixel sees into, with the share of the pixel that does.
data Glimpse { opening: Opening, share: F64 }

// Adds one room's paint, and returns the ray beyond if the pixel sees into an opening. A pixel that
// straddles several goes into the one that it sees most of, and takes the tones of the others.
fn cross(rooms: [Interior], ray: Ray, edit ink: Ink) -> Ray? {
  require 0 <= ray.room < rooms.size
  claim if result is none { ink.is_opaque() or meets_no_opening(rooms[ray.room], ray) }
  claim if result is none and ray.pixel <= 1000.0 {
    rooms[ray.room].hides_its_pictures(ray, old ink.clear)
  }

  claim if result is some(next) {
    rooms[ray.room].leads_to(ray, old ink.clear, next, ink.clear)
  }

  // The pixel goes into every picture that it touches, unless what's in front hides that one.
  claim ray.pixel > 1000.0 or every position, shape in rooms[ray.room].shapes {
    if shape.opening is some(opening)
        and rooms[ray.room].is_close(shape, ray)
        and is_seen_through(shape, ray) {
      rooms[ray.room].hides(position, ray, old ink.clear)
        or identical(result, some(ray.through(opening)))
    }
  }

  room = rooms[ray.room]
  var best: Glimpse? = none
  near = room.near(ray)
  for done, position in near {
    invariant best is not none
      or every i in 0..done { not is_seen_through(room.shapes[near[i]], ray) }
    invariant identical(ink.clear, room.clear_behind(near[..done], ray, old ink.clear))
    invariant if best is some(it) {
      room.leads_to(ray, old ink.clear, ray.through(it.opening), it.share)
    }

    shape = room.shapes[position]
    coverage = shape.coverage(ray.point, ray.pixel)
    if coverage == 0.0 { continue }
    if shape.opening is some(opening) {
      share = coverage * ink.clear
      if best is none or share > (best?.share else 0.0) { best = Glimpse { opening, share } }
      ink.add(rooms[opening.room].tone, coverage)
    } else {
      ink.add(shape.color_at(ray.point), coverage)
    }

    prove identical(ink.clear, room.clear_behind(near[..done + 1], ray, old ink.clear))
    if ink.is_opaque() { break }
  }

  // The tone that stood in for the next room is taken out again, which leaves its share clear.
  glimpse = try best
  ink.add(room.tone, 1.0)
  ink = Ink {
    color: ink.color - rooms[glimpse.opening.room].tone * glimpse.share,
    clear: glimpse.share,
  }

  ray.through(glimpse.opening)
}
