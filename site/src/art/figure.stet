// The outlines that everything is drawn from. Each can say how far a point is from its edge, so it
// stays sharp however much it's enlarged or bent.
import ../plane { Point, Similarity }

type Outline =
  | box(corner: F64)
  | oval
  // `side` is at right angles to the right-hand edge, which is `offset` from the middle.
  | taper(side: Point, offset: F64)
  // Two circles of this radius overlap to make a leaf.
  | leaf(radius: F64)

// The outline is centered on the origin, and reaches `half` each way. `inward` maps a point to
// there, and `scale` maps a length back.
pub type Figure { outline: Outline, half: Point, inward: Similarity, scale: F64 = 1.0 }

fn figure(outline: Outline, middle: Point, half: Point, angle: F64 = 0.0) -> Figure {
  inward = Similarity { factor: Point.polar(1.0, angle), offset: middle }.inverse()
  Figure { outline, half, inward }
}

pub fn box(left: F64, top: F64, right: F64, bottom: F64, corner: F64 = 0.0) -> Figure {
  half = Point(right - left, bottom - top) / 2.0
  figure(:box(min(corner, min(half.x, half.y))), Point(left, top) + half, half)
}

pub fn disc(x: F64, y: F64, radius: F64) -> Figure {
  figure(:box(radius), Point(x, y), Point(radius, radius))
}

pub fn oval(x: F64, y: F64, half_width: F64, half_height: F64) -> Figure {
  figure(:oval, Point(x, y), Point(half_width, half_height))
}

// A trapezoid that's centered on `x`, or a triangle if one width is 0.
pub fn taper(x: F64, top: F64, bottom: F64, top_width: F64, bottom_width: F64) -> Figure {
  half = Point(max(top_width, bottom_width), bottom - top) / 2.0
  slope = Point(bottom - top, (top_width - bottom_width) / 2.0)
  side = slope / slope.length()
  figure(:taper(side, side.x * (top_width + bottom_width) / 4.0), Point(x, top + half.y), half)
}

// A stroke with round ends.
pub fn line(from: Point, to: Point, width: F64) -> Figure {
  half = Point((to - from).length() + width, width) / 2.0
  figure(:box(half.y), (from + to) / 2.0, half, (to - from).angle())
}

pub fn leaf(from: Point, to: Point, width: F64) -> Figure {
  half = Point((to - from).length(), width) / 2.0
  radius = (half.x * half.x + half.y * half.y) / width
  figure(:leaf(radius), (from + to) / 2.0, half, (to - from).angle())
}

pub fn Figure.placed(self, placement: Similarity) -> Figure {
  inward = @inward.after(placement.inverse())
  Figure { ..self, inward, scale: @scale * placement.factor.length() }
}

// It's negative inside. Outside it may be less than the true distance, but is never more.
pub fn Figure.distance(self, point: Point) -> F64 {
  local = @inward.apply(point)
  (x, y) = (local.x.abs(), local.y.abs())
  @scale * match @outline {
    :box(corner) => corner_distance(x - @half.x + corner, y - @half.y + corner) - corner
    :oval => oval_distance(Point(x / @half.x, y / @half.y), @half)
    :taper(side, offset) =>
      max(max(x - @half.x, y - @half.y), x * side.x + local.y * side.y - offset)
    :leaf(radius) => max(x - @half.x, Point(x, y + radius - @half.y).length() - radius)
  }
}

fn corner_distance(x: F64, y: F64) -> F64 {
  if x > 0.0 and y > 0.0 { Point(x, y).length() } else { max(x, y) }
}

// `squashed` is the point as it would be if the oval were squashed into a circle of radius 1.
fn oval_distance(squashed: Point, half: Point) -> F64 {
  radius = squashed.length()
  if radius == 0.0 { return -min(half.x, half.y) }
  radius * (radius - 1.0) / Point(squashed.x / half.x, squashed.y / half.y).length()
}

// From 0 at the figure's top to 1 at its bottom.
pub fn Figure.way_down(self, point: Point) -> F64 {
  (0.5 + @inward.apply(point).y / (2.0 * @half.y)).clamp(0.0, 1.0)
}

pub fn Figure.thickness(self) -> F64 { 2.0 * @scale * min(@half.x, @half.y) }
pub fn Figure.length(self) -> F64 { 2.0 * @scale * max(@half.x, @half.y) }

// What `half` would have to be, to hold every point whose distance is under `margin`. An oval's
// distance falls short near its tips, so it has to grow in proportion.
fn Figure.grown_half(self, margin: F64) -> Point {
  if @outline is :oval { return @half * (1.0 + 2.0 * margin / @thickness()) }
  @half + margin / @scale
}

// It's false only if no point within `radius` of this one has a distance that's under `margin`.
pub fn Figure.may_come_near(self, point: Point, radius: F64, margin: F64) -> Bool {
  if @outline is not :oval { return @distance(point) < radius + margin }
  Figure { ..self, half: @grown_half(margin) }.distance(point) < radius
}

// The corners of an upright box that holds every point whose distance is under `margin`.
pub fn Figure.bounds(self, margin: F64) -> (Point, Point) {
  outward = @inward.inverse()
  (along, across) = (outward.factor.x.abs(), outward.factor.y.abs())
  half = @grown_half(margin)
  reach = Point(half.x * along + half.y * across, half.x * across + half.y * along)
  (outward.offset - reach, outward.offset + reach)
}
