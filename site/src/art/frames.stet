// Picture frames and mirrors, which are the pieces that show a room.
import math { tau }
import ../piece { Style }
import ../plane { Point }
import ./color { Color, hex, light, shadow }
import ./drawing { Drawing, Opening }
import ./figure { Figure, box, disc, leaf, line }

const finishes = [hex(0xe0a93e), hex(0x7a4428), hex(0xf4ead6), hex(0x26202c)]
const gilt = hex(0xf2c664)

// The picture's edge, moved outward.
fn border(width: F64) -> Figure {
  box(-400.0 - width, -300.0 - width, 400.0 + width, 300.0 + width)
}

// Nothing may be drawn over the picture, or it would cover the screen as the camera went through.
pub fn frame(edit art: Drawing, style: Style, shows: Int?, is_reversed: Bool) {
  finish = finishes[style]
  art.fill(box(-456, -336, 470, 384), shadow, opacity: 0.5, blur: 50)
  art.fill(border(56), finish.darker(0.2), to: finish.darker(0.45))
  art.fill(border(52), finish.lighter(0.4), to: finish.darker(0.08))
  art.fill(border(43), finish.darker(0.36), to: finish.darker(0.22))
  art.fill(border(39), finish, to: finish.darker(0.14))
  art.fill(border(14), finish.darker(0.42), to: finish.lighter(0.3))
  art.fill(border(9), gilt, to: gilt.darker(0.15))
  art.fill(border(3), gilt.darker(0.6))
  if style == 0 { carve(edit art, finish) }

  if shows is some(room) {
    art.open(border(0), Opening { room, swaps_sides: is_reversed })
  } else {
    art.fill(border(0), hex(0xd8c8a8), to: hex(0xeee2c8))
  }
}

// Rows of beads, and a rosette in each corner.
fn carve(edit art: Drawing, finish: Color) {
  (bright, dull) = (finish.lighter(0.7), finish.darker(0.45))
  for side in [-1.0, 1.0] {
    for i in -9..=9 {
      art.fill(disc(F64(i) * 42.0, side * 327.0, 8), bright, to: dull)
    }

    for i in -6..=6 {
      art.fill(disc(side * 427.0, F64(i) * 45.0, 8), bright, to: dull)
    }

    for end in [-1.0, 1.0] {
      art.fill(disc(side * 429.0, end * 329.0, 27), bright, to: dull)
      art.fill(disc(side * 429.0, end * 329.0, 19), dull, to: finish)
      art.fill(disc(side * 429.0, end * 329.0, 10), bright, to: finish.darker(0.2))
    }
  }
}

// A round mirror, which shows the middle of its own room the other way round.
pub fn mirror(edit art: Drawing, style: Style, room: Int) {
  finish = finishes[style]
  glass = disc(0, 0, 280)
  art.fill(disc(8, 24, 336), shadow, opacity: 0.5, blur: 50)
  for i in 0..24 {
    middle = Point.polar(302, F64(i) * tau / 24.0)
    art.fill(disc(middle.x, middle.y, 38), finish.lighter(0.3), to: finish.darker(0.3))
  }

  art.fill(disc(0, 0, 308), finish.lighter(0.4), to: finish.darker(0.1))
  art.fill(disc(0, 0, 290), finish.darker(0.5), to: finish.darker(0.2))
  art.open(glass, Opening { room, swaps_sides: true })
  art.fill(glass, hex(0xe4f6ff), to: hex(0x8fb4d8), opacity: 0.22)
  art.fill(leaf(Point(-300, 90), Point(90, -300), 70), light, opacity: 0.22, trim: :inside(glass))
  art.fill(line(Point(-300, 180), Point(180, -300), 14), light, opacity: 0.2, trim: :inside(glass))
}
