// Chooses up to 256 colors for some pictures.

// Colors are counted in cells, with this many levels of each of red, green and blue.
const levels = 64
const cell_count = levels * levels * levels

// A small offset for each pixel in a tile of four by four, which hides the steps in a soft shadow.
const dither = [-4, 0, -3, 1, 2, -2, 3, -1, -3, 1, -4, 0, 4, -1, 2, -2]

pub data Palette {
  // Three bytes for each color.
  colors: List<u8>,
  // The nearest color to each cell.
  nearest: List<u8>,
}

data Tally { color: [Int; 3], pixels: Int }

fn cell_of(pixel: [u8], offset: Int) -> Int {
  var cell = 0
  for channel in 0..3 {
    cell = cell * levels + (Int(pixel[channel]) + offset).clamp(0, 255) / 4
  }

  cell
}

fn color_of(cell: Int) -> [Int; 3] {
  [cell / (levels * levels) * 4 + 2, cell / levels % levels * 4 + 2, cell % levels * 4 + 2]
}

// `pixels` has four bytes for each pixel, of which there must be at least one.
pub fn Palette.new(pixels: [u8]) -> Palette {
  var counts = List.filled(cell_count, 0), tallies = List<Tally>()
  for pixel in pixels.chunks(4) { counts[cell_of(pixel, 0)] += 1 }
  for cell, count in counts {
    if count > 0 { tallies.push(Tally { color: color_of(cell), pixels: count }) }
  }

  means = split(Group(tallies)).map(group => group.mean)
  Palette {
    colors: means.flat_map(mean => mean.map(level => u8(level))),
    nearest: List.filled_by(cell_count, cell => u8(nearest(means, color_of(cell)))),
  }
}

// Similar colors, with their average, and how much they differ from it in each channel.
type Group { tallies: List<Tally>, mean: [Int; 3], spread: [Int; 3] }

fn Group.new(take tallies: List<Tally>) -> Group {
  pixels = tallies.sum(it => it.pixels)
  var mean = [0; 3], spread = [0; 3]
  for channel in 0..3 {
    mean[channel] = tallies.sum(it => it.color[channel] * it.pixels) / pixels
    spread[channel] = tallies.sum(it => (it.color[channel] - mean[channel]).pow(2) * it.pixels)
  }

  Group { tallies, mean, spread }
}

// Keeps cutting the most varied group in two, across the channel in which it varies most.
fn split(take whole: Group) -> List<Group> {
  var groups: List<Group> = [whole]
  while groups.size < 256 {
    groups.sort_by(group => -group.spread.sum())
    if groups[0].tallies.size == 1 { break }
    widest = groups.remove(0)
    channel = [0, 1, 2].max_by(it => widest.spread[it]) else panic("there are three")
    groups.push(Group(widest.tallies.filter(it => it.color[channel] <= widest.mean[channel])))
    groups.push(Group(widest.tallies.filter(it => it.color[channel] > widest.mean[channel])))
  }

  groups
}

fn nearest(colors: [[Int; 3]], wanted: [Int; 3]) -> Int {
  var best = 0, least = Int.max_value()
  for index, color in colors {
    (red, green, blue) = (color[0] - wanted[0], color[1] - wanted[1], color[2] - wanted[2])
    distance = red * red + green * green + blue * blue
    if distance < least { (best, least) = (index, distance) }
  }

  best
}

// Returns the position in the palette of each pixel's color.
pub fn Palette.indexes(self, pixels: [u8], width: Int) -> List<u8> {
  List.filled_by(pixels.size / 4, i => {
    offset = dither[i / width % 4 * 4 + i % width % 4]
    @nearest[cell_of(pixels[4 * i..4 * i + 4], offset)]
  })
}
