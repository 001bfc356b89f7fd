// The bare room: its wallpaper, paneling and floor.
import math { pi }
import ../house { Theme }
import ../piece { floor_line }
import ../plane { Point, Similarity }
import ./color { Color, hex, light, shadow }
import ./drawing { Drawing }
import ./figure { Figure, box, disc, leaf, line, oval, taper }

// Surfaces run this far each way, which is well past the room's edges.
const beyond = 900.0

const floor = F64(floor_line)
const rail = 92.0

// The floorboards all point here.
const horizon = Point(0, -60)

data Scheme { wall: Color, wood: Color, floor: Color, tile: Color? = none }

table scheme_of(theme: Theme) -> Scheme {
  :emerald  => Scheme { wall: hex(0x1c6b60), wood: hex(0x124842), floor: hex(0xa8673a) }
  :rose     => Scheme { wall: hex(0xe8968c), wood: hex(0xf8e4d0), floor: hex(0x7e4638) }
  :midnight => Scheme { wall: hex(0x263070), wood: hex(0x1b2050), floor: hex(0x694a62) }
  :saffron  => Scheme { wall: hex(0xf0b23e), wood: hex(0x2f6b8c), floor: hex(0xf2e2c4), tile: hex(0xb9533a) }
  :mint     => Scheme { wall: hex(0x9ed2b8), wood: hex(0xf2efda), floor: hex(0xece6d2), tile: hex(0x2d4a4c) }
  :crimson  => Scheme { wall: hex(0x9c2638), wood: hex(0x47202a), floor: hex(0xcf9a5a) }
}

pub fn wall_color(theme: Theme) -> Color { scheme_of(theme).wall }

pub fn backdrop(theme: Theme) -> Drawing {
  scheme = scheme_of(theme)
  var art = Drawing()
  art.fill(box(-beyond, -beyond, beyond, floor), scheme.wall)
  paper(edit art, theme, scheme.wall)
  panel(edit art, scheme.wood)
  lay_floor(edit art, scheme)

  // The room is darker in its corners.
  art.fill(box(-beyond, -beyond, beyond, -268), shadow, opacity: 0.3, blur: 110)
  art.fill(box(-beyond, -beyond, -400, beyond), shadow, opacity: 0.5, blur: 260)
  art.fill(box(400, -beyond, beyond, beyond), shadow, opacity: 0.5, blur: 260)
  cornice(edit art, scheme.wood)
  art
}

fn paper(edit art: Drawing, theme: Theme, wall: Color) {
  for column in -8..=8 {
    x = F64(column) * 50.0
    if theme == :emerald {
      art.fill(box(x - 11.0, -300, x + 11.0, rail), wall.lighter(0.06))
      art.fill(box(x + 24.5, -300, x + 25.5, rail), hex(0xd9b25c), opacity: 0.45)
      continue
    }

    for row in 0..7 {
      y = -275.0 + F64(row) * 60.0 + F64(column.abs() % 2) * 30.0
      motif(edit art, theme, Point(x, y), wall)
    }
  }
}

fn motif(edit art: Drawing, theme: Theme, at: Point, wall: Color) {
  match theme {
    :emerald => {}
    :rose => for tip in [Point(-11, -6), Point(0, -13), Point(11, -6)] {
      art.fill(leaf(at + Point(0, 7), at + tip, 6), wall.lighter(0.42))
    }
    :midnight => for ray in [Point(5.5, 0), Point(0, 7.5)] {
      art.fill(leaf(at - ray, at + ray, 2.2), hex(0xd9b865))
    }
    :saffron => art.fill(disc(at.x, at.y, 6), wall.lighter(0.45))
    :mint => for arm in [Point(25, 15), Point(25, -15)] {
      art.fill(leaf(at - arm, at + arm, 3), wall.lighter(0.5))
    }
    :crimson => {
      art.fill(leaf(at - Point(0, 26), at + Point(0, 26), 28), wall.darker(0.14))
      art.fill(oval(at.x, at.y, 3, 7), wall.toward(hex(0xe8a860), 0.4))
    }
  }
}

fn panel(edit art: Drawing, wood: Color) {
  art.fill(box(-beyond, rail, beyond, floor), wood, to: wood.darker(0.12))
  for column in -4..4 {
    left = F64(column) * 100.0 + 11.0
    art.fill(
      box(left, rail + 22.0, left + 78.0, floor - 28.0),
      wood.darker(0.34),
      to: wood.lighter(0.12),
    )
    art.fill(box(left + 2.0, rail + 24.0, left + 76.0, floor - 30.0), wood.darker(0.12))
  }

  art.fill(box(-beyond, rail + 6.0, beyond, rail + 12.0), shadow, opacity: 0.3, blur: 5)
  art.fill(box(-beyond, rail - 1.0, beyond, rail + 8.0), wood.lighter(0.24), to: wood)
  art.fill(
    box(-beyond, floor - 17.0, beyond, floor + 2.0),
    wood.lighter(0.1),
    to: wood.darker(0.25),
  )
}

fn cornice(edit art: Drawing, wood: Color) {
  art.fill(box(-beyond, -beyond, beyond, -279), wood.darker(0.3))
  for tooth in -20..20 {
    left = F64(tooth) * 20.0 + 5.0
    art.fill(box(left, -292, left + 10.0, -284), wood)
  }

  art.fill(box(-beyond, -beyond, beyond, -291), wood.lighter(0.06))
  art.fill(box(-beyond, -281, beyond, -277), wood.lighter(0.12))
}

fn lay_floor(edit art: Drawing, scheme: Scheme) {
  art.fill(box(-beyond, floor, beyond, beyond), scheme.floor.darker(0.4))
  if scheme.tile is some(tile) {
    joints = [floor, 214.0, 231.0, 251.0, 275.0, 305.0]
    for row in 0..5 {
      for column in -9..9 {
        color = if (row + column) % 2 == 0 { tile } else { scheme.floor }
        lay_board(edit art, column, joints[row], joints[row + 1], color)
      }
    }
  } else {
    for column in -9..9 {
      joint = 218.0 + F64((column * 3).floor_mod(5)) * 15.0
      lay_board(
        edit art,
        column,
        floor,
        joint,
        scheme.floor.darker(F64((column * 2).floor_mod(3)) * 0.05),
      )
      lay_board(
        edit art,
        column,
        joint,
        330,
        scheme.floor.lighter(F64(column.floor_mod(3)) * 0.035),
      )
    }
  }

  art.fill(box(-beyond, floor - 22.0, beyond, floor + 16.0), shadow, opacity: 0.25, blur: 38)
}

// Paints part of one of the strips that run from the wall toward the viewer.
fn lay_board(edit art: Drawing, column: Int, top: F64, bottom: F64, color: Color) {
  left = Point(F64(column) * 46.0 + 0.4, floor)
  right = left + Point(45.2, 0)
  spread = (bottom - horizon.y) / (floor - horizon.y)
  outline =
    box(min(left.x, left.x * spread) - 1.0, top, max(right.x, right.x * spread) + 1.0, bottom - 0.5)
  art.fill(outline, color, trim: :inside(wedge(left, right)))
}

// A triangle that spreads from the horizon through two points.
fn wedge(left: Point, right: Point) -> Figure {
  (from, to) = ((right - horizon).angle(), (left - horizon).angle())
  upright = taper(0, 0, beyond, 0, 2.0 * beyond * ((to - from) / 2.0).tan())
  upright.placed(Similarity { factor: Point.polar(1.0, (from + to - pi) / 2.0), offset: horizon })
}
