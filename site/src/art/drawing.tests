import ./color { hex }
import ./figure { box, disc }

const red = hex(0xff0000)

test "an edge covers its share of a pixel" {
  shape = Shape { figure: box(0, 0, 100, 100), color: red }
  expect [98.0, 100.0, 101.0, 102.0].map(x => shape.coverage(Point(x, 50), 4.0))
    == [1.0, 0.5, 0.25, 0.0]
}

test "a speck covers no more of a pixel than its area" {
  expect Shape { figure: box(0, 0, 1, 2), color: red }.coverage(Point(0.5, 1), 4.0) == 2.0 / 16.0
}

test "a trim moves with its shape" {
  var ring = Drawing(), room = Drawing()
  ring.fill(disc(0, 0, 40), red, opacity: 0.5, trim: :outside(disc(0, 0, 20)))
  room.add(ring, Similarity { factor: Point(0.5, 0), offset: Point(100, 0) })
  expect [105.0, 115.0, 125.0].map(x => room.shapes[0].coverage(Point(x, 0), 1.0))
    == [0.0, 0.5, 0.0]
}

test "a color fades from top to bottom" {
  shape = Shape { figure: box(0, 0, 10, 100), color: hex(0xc80000), bottom_color: hex(0x0000c8) }
  expect shape.color_at(Point(5, 25)) == hex(0x960032)
}
