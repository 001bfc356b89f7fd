// An arched window with curtains. Its style chooses the view: day, sunset, night or sea.
import ../piece { Style }
import ./color { hex, light, shadow }
import ./drawing { Drawing, Trim }
import ./figure { Figure, box, disc, oval, taper }

const skies = [
  (0x58a8e0, 0xeaf6e4), (0x6a3f8f, 0xffc860), (0x0c1238, 0x4a5cae), (0x7cc8e8, 0xfff0cc),
]

const hills = [
  (0x86c27a, 0x3f9160), (0xb04a6a, 0x5a2a58), (0x1c2458, 0x10163a), (0x3a9ac0, 0x1c6a9c),
]

const curtains = [0x2f8078, 0xd9962e, 0xb0435a, 0xe86f58]
const paintwork = hex(0xf6ecd8)
const brass = hex(0xd9a441)

// The glass is the top of a tall pill, and the sill cuts off the rest.
fn arch(margin: F64) -> Trim {
  :inside(box(-170.0 - margin, -290.0 - margin, 170.0 + margin, 700, corner: 999))
}

pub fn window(edit art: Drawing, style: Style) {
  glass = box(-170, -290, 170, 280)
  art.fill(box(-200, -290, 206, 330, corner: 90), shadow, opacity: 0.3, blur: 50)
  art.fill(box(-200, -320, 200, 290), paintwork, to: paintwork.darker(0.15), trim: arch(24))
  art.fill(box(-200, -320, 200, 290), paintwork.darker(0.4), trim: arch(6))
  art.fill(glass, hex(skies[style].0), to: hex(skies[style].1), trim: arch(0))
  sky(edit art, style)
  if style == 3 { sea(edit art) } else { land(edit art, style, glass) }

  art.fill(box(-6, -292, 6, 282), paintwork)
  for y in [-120.0, 70.0] { art.fill(box(-172, y - 4.0, 172, y + 4.0), paintwork) }
  art.fill(box(-226, 280, 226, 308, corner: 6), paintwork, to: paintwork.darker(0.3))
  for side in [-1.0, 1.0] { curtain(edit art, style, side) }
  art.fill(box(-286, -350, 286, -338), brass.lighter(0.4), to: brass.darker(0.3))
  for x in [-285.0, 285.0] {
    art.fill(disc(x, -344, 15), brass.lighter(0.4), to: brass.darker(0.3))
  }
}

fn sky(edit art: Drawing, style: Style) {
  match style {
    1 => {
      art.fill(disc(-40, 140, 80), hex(0xffe9a0), opacity: 0.7, blur: 90)
      art.fill(disc(-40, 140, 54), hex(0xfff3c4))
    }
    2 => {
      for i in 0..16 {
        art.fill(disc(F64(i * 89 % 250 - 125), F64(i * 137 % 350 - 220), F64(2 + i % 3)), light)
      }

      art.fill(disc(60, -30, 50), light, trim: :outside(disc(38, -44, 44)))
    }
    else => {
      art.fill(disc(62, -190, 34), hex(0xfff0a8))
      for (x, y) in [(-70.0, -50.0), (76.0, 30.0)] {
        art.fill(box(x - 58.0, y - 14.0, x + 58.0, y + 14.0, corner: 14), light)
        art.fill(disc(x - 16.0, y - 16.0, 26), light)
        art.fill(disc(x + 20.0, y - 10.0, 19), light)
      }
    }
  }
}

fn land(edit art: Drawing, style: Style, glass: Figure) {
  (far, near) = (hex(hills[style].0), hex(hills[style].1))
  art.fill(oval(130, 290, 260, 140), far, trim: :inside(glass))
  for (x, top) in [(62.0, 96.0), (96.0, 116.0)] {
    art.fill(taper(x, top, 190, 0, 38), near.darker(0.2))
  }

  art.fill(oval(-120, 320, 270, 124), near, trim: :inside(glass))
}

fn sea(edit art: Drawing) {
  art.fill(box(-170, 150, 170, 280), hex(hills[3].0), to: hex(hills[3].1))
  for i in 0..6 {
    art.fill(oval(F64(i * 97 % 220 - 110), F64(172 + i * 18), 26, 2), light, opacity: 0.6)
  }

  art.fill(taper(-62, 96, 176, 0, 58), light)
  art.fill(taper(-62, 180, 198, 84, 54), hex(0xc8402f))
}

// Each fold is a little darker than the next, and all are gathered toward the side.
fn curtain(edit art: Drawing, style: Style, side: F64) {
  cloth = hex(curtains[style])
  for fold in 0..4 {
    color = cloth.darker([0.0, 0.22, 0.06, 0.3][fold])
    width = 170.0 - F64(fold) * 42.0
    middle = side * (272.0 - width / 2.0)
    panel = box(middle - width / 2.0, -340, middle + width / 2.0, 358)
    art.fill(panel, color, trim: :inside(oval(side * 272.0, -340, width, 480)))
    art.fill(panel, color, trim: :inside(oval(side * 272.0, 358, width * 0.5, 280)))
  }

  art.fill(oval(side * 248.0, 122, 32, 10), brass.lighter(0.3), to: brass.darker(0.2))
}
