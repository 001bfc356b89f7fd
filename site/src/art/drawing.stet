// A drawing is a stack of painted figures.
import ../plane { Point, Similarity }
import ./color { Color }
import ./figure { Figure }

// Keeps a shape to one side of another figure's edge.
pub type Trim = whole | inside(Figure) | outside(Figure)

// The room that's seen through a shape. `inward` maps a point into it, before any swap of left and
// right.
pub data Opening { room: Int, swaps_sides: Bool = false, inward: Similarity = Similarity {} }

pub type Shape {
  pub readonly figure: Figure,
  // How wide the soft edge is.
  pub readonly blur: F64 = 0.0,
  pub readonly opening: Opening? = none,
  color: Color,
  bottom_color: Color? = none,
  opacity: F64 = 1.0,
  trim: Trim = :whole,
}

// Later shapes are in front.
pub type Drawing { pub readonly shapes: List<Shape> }

pub fn Drawing.new() -> Drawing { Drawing { shapes: [] } }

// With `to`, the color fades to that one at the figure's bottom.
pub fn Drawing.fill(
  edit self,
  figure: Figure,
  color: Color,
  to: Color? = none,
  opacity: F64 = 1.0,
  blur: F64 = 0.0,
  trim: Trim = :whole,
) {
  @shapes.push(Shape { figure, color, bottom_color: to, opacity, blur, trim })
}

// Cuts a hole through which a room is seen.
pub fn Drawing.open(edit self, figure: Figure, opening: Opening) {
  @shapes.push(Shape { figure, color: Color {}, opening })
}

pub fn Drawing.add(edit self, other: Drawing, placement: Similarity) {
  for shape in other.shapes { @shapes.push(shape.placed(placement)) }
}

fn Shape.placed(self, placement: Similarity) -> Shape {
  Shape {
    ..self,
    figure: @figure.placed(placement),
    blur: @blur * placement.factor.length(),
    opening: @opening.map(it => Opening { ..it, inward: it.inward.after(placement.inverse()) }),
    trim: match @trim {
      :whole => :whole
      :inside(figure) => :inside(figure.placed(placement))
      :outside(figure) => :outside(figure.placed(placement))
    },
  }
}

// It's false only if the shape misses every pixel of this width within `radius` of the point.
pub fn Shape.may_touch(self, point: Point, radius: F64, pixel: F64) -> Bool {
  if @trim is :inside(figure) and not figure.may_come_near(point, radius, pixel / 2.0) {
    return false
  }

  @figure.may_come_near(point, radius, max(pixel, @blur) / 2.0)
}

// How much the shape hides of a pixel of this width, from 0 to 1.
pub fn Shape.coverage(self, point: Point, pixel: F64) -> F64 {
  edge = if @blur > pixel { @blur } else { pixel }
  distance = @figure.distance(point)
  if distance >= edge / 2.0 { return 0.0 }
  covered = if distance <= -edge / 2.0 { 1.0 } else { @edge_coverage(distance, 1.0 / edge) }

  @opacity * covered * match @trim {
    :whole => 1.0
    :inside(figure) => (0.5 - figure.distance(point) / pixel).clamp(0.0, 1.0)
    :outside(figure) => (0.5 + figure.distance(point) / pixel).clamp(0.0, 1.0)
  }
}

// A shape that's smaller than a pixel fades, which stops distant rooms from glittering.
fn Shape.edge_coverage(self, distance: F64, sharpness: F64) -> F64 {
  share = 0.5 - distance * sharpness
  eased = if @blur > 0.0 { share * share * (3.0 - 2.0 * share) } else { share }
  min(eased, @figure.thickness() * sharpness) * min(1.0, @figure.length() * sharpness)
}

pub fn Shape.color_at(self, point: Point) -> Color {
  bottom = @bottom_color else return @color
  @color.toward(bottom, @figure.way_down(point))
}
