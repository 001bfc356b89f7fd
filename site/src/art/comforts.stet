// The pieces that make a room look lived in.
import math { tau }
import ../piece { Style }
import ../plane { Point }
import ./color { Color, hex, light, shadow }
import ./drawing { Drawing }
import ./figure { box, disc, leaf, line, oval, taper }

const cloths = [hex(0xc2473a), hex(0xe0a232), hex(0x2c7f82), hex(0x6c4a8c)]
const brass = hex(0xd9a441)

pub fn lamp(edit art: Drawing, style: Style) {
  shade = [hex(0xffd98a), hex(0xffb27a), hex(0xa8e0b0), hex(0xffb4c4)][style]
  art.fill(disc(0, -250, 190), hex(0xffd98a), opacity: 0.42, blur: 340)
  art.fill(oval(0, 342, 96, 14), shadow, opacity: 0.5, blur: 20)
  art.fill(box(-6, -210, 6, 330), brass.lighter(0.3), to: brass.darker(0.3))
  for y in [-170.0, 60.0, 300.0] {
    art.fill(oval(0, y, 13, 17), brass.lighter(0.4), to: brass.darker(0.3))
  }

  art.fill(taper(0, 318, 346, 30, 140), brass, to: brass.darker(0.4))
  for i in -4..=4 { art.fill(disc(F64(i) * 24.0, -200, 12), shade.darker(0.12)) }
  art.fill(taper(0, -350, -200, 110, 218), shade, to: shade.lighter(0.75))
  art.fill(taper(0, -350, -200, 40, 84), light, opacity: 0.4)
}

pub fn armchair(edit art: Drawing, style: Style) {
  cloth = cloths[style]
  art.fill(oval(0, 216, 236, 26), shadow, opacity: 0.5, blur: 34)
  for x in [-150.0, 150.0] { art.fill(taper(x, 160, 228, 34, 16), hex(0x4a2a1e)) }
  art.fill(box(-164, -230, 164, 120, corner: 100), cloth.lighter(0.08), to: cloth.darker(0.42))
  for (x, y) in [(-80.0, -140.0), (0.0, -150.0), (80.0, -140.0), (-42.0, -72.0), (42.0, -72.0)] {
    art.fill(disc(x, y, 8), cloth.darker(0.55), to: cloth.darker(0.25))
  }

  art.fill(box(-180, 80, 180, 176, corner: 20), cloth.darker(0.2), to: cloth.darker(0.36))
  art.fill(box(-146, 30, 146, 112, corner: 36), cloth.lighter(0.22), to: cloth.darker(0.06))
  for x in [-178.0, 178.0] {
    art.fill(box(x - 36.0, -10, x + 36.0, 178, corner: 20), cloth, to: cloth.darker(0.28))
    art.fill(disc(x, -8, 52), cloth.lighter(0.2), to: cloth.darker(0.08))
    art.fill(disc(x, -8, 20), cloth.darker(0.28), to: cloth)
  }
}

pub fn plant(edit art: Drawing, style: Style) {
  pot = [hex(0x2f6b8c), hex(0xd9744a), hex(0xf0e2c4), hex(0xe0a232)][style]
  root = Point(0, 160)
  art.fill(oval(0, 272, 96, 14), shadow, opacity: 0.5, blur: 20)
  tips = [
    (-198, 0), (198, -20), (-96, -240), (110, -226), (-176, -136), (178, -140), (6, -280),
    (-70, -90), (76, -110),
  ]
  for i, (x, y) in tips {
    tip = Point(F64(x), F64(y))
    stalk_end = root + (tip - root) * 0.4 - Point(F64(x) * 0.12, 20)
    green = hex(0x1d6644).toward(hex(0x74bc62), F64(i) / 8.0)
    art.fill(line(root, stalk_end, 6), green.darker(0.2))
    art.fill(leaf(stalk_end, tip, 84), green.lighter(0.1), to: green.darker(0.2))
    art.fill(leaf(stalk_end, tip, 5), green.lighter(0.35))
  }

  art.fill(taper(0, 160, 278, 150, 104), pot.darker(0.08), to: pot.darker(0.35))
  art.fill(box(-84, 140, 84, 170, corner: 7), pot.lighter(0.2), to: pot)
}

pub fn clock(edit art: Drawing, style: Style) {
  rim = [brass, cloths[0], cloths[2], hex(0x26202c)][style]
  art.fill(disc(4, 12, 150), shadow, opacity: 0.45, blur: 30)
  art.fill(disc(0, 0, 150), rim.lighter(0.3), to: rim.darker(0.3))
  art.fill(disc(0, 0, 126), light.darker(0.2), to: light)
  for hour in 0..12 {
    way = Point.polar(1.0, F64(hour) * tau / 12.0)
    art.fill(line(way * 98.0, way * 112.0, if hour % 3 == 0 { 9.0 } else { 4.0 }), shadow)
  }

  art.fill(line(Point {}, Point(-52, -36), 11), shadow)
  art.fill(line(Point {}, Point(76, -46), 7), shadow)
  art.fill(disc(0, 0, 11), cloths[0])
}

pub fn rug(edit art: Drawing, style: Style) {
  (main, accent) = (cloths[style], cloths[(style + 1) % 4])
  rings = [
    (1.0, main.darker(0.3)),
    (0.93, light.darker(0.15)),
    (0.88, main),
    (0.64, accent),
    (0.57, main.darker(0.2)),
    (0.28, light.darker(0.15)),
  ]
  for (share, color) in rings { art.fill(oval(0, 0, 480.0 * share, 70.0 * share), color) }
}

pub fn cat(edit art: Drawing, style: Style) {
  fur = [hex(0x2a2430), hex(0x8c90a0), hex(0xe88c38), hex(0xf0e6d8)][style]
  art.fill(oval(0, 152, 110, 12), shadow, opacity: 0.5, blur: 18)
  art.fill(disc(62, 90, 66), fur.darker(0.15), trim: :outside(disc(48, 76, 58)))
  art.fill(oval(-20, 92, 82, 66), fur, to: fur.darker(0.25))
  art.fill(oval(-20, 44, 58, 106), fur, to: fur.darker(0.1))
  art.fill(leaf(Point(-20, -40), Point(-20, 96), 52), light)
  for side in [-1.0, 1.0] {
    art.fill(oval(side * 24.0 - 20.0, 148, 21, 12), light)
    (base, tip) = (Point(side * 24.0 - 20.0, -60), Point(side * 60.0 - 20.0, -160))
    art.fill(leaf(base, tip, 52), fur)
    art.fill(leaf(base, base + (tip - base) * 0.84, 28), hex(0xe89a9a))
  }

  art.fill(oval(-20, -66, 70, 56), fur.lighter(0.06), to: fur)
  cat_face(edit art, Point(-20, -68))
}

fn cat_face(edit art: Drawing, middle: Point) {
  for side in [-1.0, 1.0] {
    eye = middle + Point(side * 28.0, 0)
    art.fill(leaf(eye - Point(side * 16.0, -3), eye + Point(side * 16.0, -4), 21), hex(0xc8dc5a))
    art.fill(oval(eye.x, eye.y, 4, 9), shadow)
    for droop in [12.0, 30.0] {
      art.fill(
        line(middle + Point(side * 30.0, 22), middle + Point(side * 92.0, droop), 1.6),
        light,
      )
    }
  }

  art.fill(taper(middle.x, middle.y + 15.0, middle.y + 25.0, 16, 0), hex(0xe07f88))
}
