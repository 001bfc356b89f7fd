// The pieces that hold things.
import ../piece { Style }
import ../plane { Point }
import ./color { Color, hex, light, shadow }
import ./drawing { Drawing }
import ./figure { box, disc, leaf, line, oval, taper }

const woods = [hex(0xc98a4b), hex(0x7a4428), hex(0xeee2ca), hex(0x2c6470)]
const bindings = [0xc8452f, 0xe8b444, 0x2f7f86, 0xf0e2c4, 0x34427e, 0xd9806a, 0x5c8a48]
const brass = hex(0xeec15c)

pub fn shelf(edit art: Drawing, style: Style) {
  wood = woods[style]
  art.fill(box(-290, 90, 300, 128), shadow, opacity: 0.4, blur: 36)
  for x in [-210.0, 210.0] { art.fill(taper(x, 96, 150, 30, 12), wood.darker(0.3)) }
  books(edit art, -270, 10, 80, 170, style)
  vase(edit art, 80, 80, hex(0xf0e2c4))
  pot_plant(edit art, 210, 80)
  art.fill(box(-300, 80, 300, 102, corner: 4), wood.lighter(0.15), to: wood.darker(0.2))
}

pub fn bookcase(edit art: Drawing, style: Style) {
  wood = woods[style]
  art.fill(box(-186, -350, 200, 390), shadow, opacity: 0.5, blur: 40)
  art.fill(box(-178, -360, 178, 378), wood, to: wood.darker(0.2))
  for row in 0..4 {
    bottom = -184.0 + F64(row) * 172.0
    art.fill(box(-160, bottom - 156.0, 160, bottom), wood.darker(0.78), to: wood.darker(0.5))
    (left, right) = [(-156.0, 50.0), (-156.0, 158.0), (-40.0, 158.0), (-156.0, 130.0)][row]
    books(edit art, left, right, bottom, 134, style + 3 * row)
  }

  vase(edit art, 104, -184, hex(0x7cc0c4))
  pot_plant(edit art, -100, 160)
  art.fill(box(-190, -380, 190, -356, corner: 5), wood.lighter(0.2), to: wood.darker(0.15))
  art.fill(box(-186, 352, 186, 380, corner: 3), wood, to: wood.darker(0.35))
}

pub fn sideboard(edit art: Drawing, style: Style) {
  wood = woods[style]
  art.fill(oval(0, 118, 350, 22), shadow, opacity: 0.5, blur: 30)
  for side in [-1.0, 1.0] {
    art.fill(line(Point(side * 260.0, 50), Point(side * 282.0, 122), 16), wood.darker(0.4))
  }

  art.fill(box(-326, -120, 326, 66, corner: 12), wood.darker(0.45), to: wood.darker(0.25))
  for x in [-210.0, 0.0, 210.0] {
    art.fill(
      box(x - 100.0, -100, x + 100.0, 52, corner: 5),
      wood.lighter(0.1),
      to: wood.darker(0.08),
    )
    art.fill(box(x - 80.0, -82, x + 80.0, 34, corner: 3), wood.darker(0.2), to: wood)
    art.fill(disc(x, -24, 11), brass.lighter(0.4), to: brass.darker(0.3))
  }

  art.fill(box(-340, -130, 340, -112, corner: 6), wood.lighter(0.3), to: wood)
}

// A row of books, which `seed` makes different from the others.
fn books(edit art: Drawing, left: F64, right: F64, bottom: F64, tallest: F64, seed: Int) {
  var x = left
  for i in seed..seed + 16 {
    width = F64(22 + i * 7 % 17)
    if x + width > right { return }
    top = bottom - tallest + F64(i * 13 % 37)
    binding = hex(bindings[i * 3 % 7])
    art.fill(box(x, top, x + width - 2.0, bottom, corner: 3), binding, to: binding.darker(0.25))
    art.fill(box(x + 4.0, top + 16.0, x + width - 6.0, top + 21.0 + F64(i % 3) * 11.0), brass)
    x += width
  }
}

fn vase(edit art: Drawing, x: F64, bottom: F64, glaze: Color) {
  art.fill(taper(x, bottom - 120.0, bottom - 70.0, 38, 18), glaze)
  body = oval(x, bottom - 42.0, 40, 43)
  art.fill(body, glaze, to: glaze.darker(0.3))
  art.fill(
    box(x - 42.0, bottom - 54.0, x + 42.0, bottom - 40.0),
    hex(0x34427e),
    trim: :inside(body),
  )
}

fn pot_plant(edit art: Drawing, x: F64, bottom: F64) {
  root = Point(x, bottom - 46.0)
  for i in [-2, 2, -1, 1, 0] {
    tip = root + Point(F64(i) * 26.0, F64(i * i) * 10.0 - 96.0)
    art.fill(leaf(root, tip, 24), hex(0x6cb868).darker(F64(i.abs()) * 0.16))
  }

  art.fill(taper(x, bottom - 54.0, bottom, 70, 48), hex(0xdc7a4e), to: hex(0xa84e34))
}
