// Everything that someone makes on the page: a house, and the way that it's filmed.
import json { Json }
import ./house { House }
import ./picture { Instant, Shot, Subject }

pub const max_twist = 3

// A twist is a whole number of spiral arms, since any other would leave a seam.
pub type Twist = Int where -max_twist <= it <= max_twist
pub type Seconds = Int where 2 <= it <= 20

// These are in frames a second.
pub const rates: List<Rate> = [24, 25, 30, 50, 60]
pub type Rate = Int where it is 24 | 25 | 30 | 50 | 60

pub table Format | label: Str    | across: Int | down: Int {
  classic        | "Classic 4:3" | 4           | 3
  wide           | "Wide 16:9"   | 16          | 9
  square         | "Square"      | 1           | 1
  tall           | "Tall 9:16"   | 9           | 16
}

// The width and height of a picture in this format.
pub fn Format.pixels(self, longer_side: Int) -> (Int, Int) {
  longer = max(@across, @down)
  (longer_side * @across / longer, longer_side * @down / longer)
}

pub data Design {
  house: House,
  twist: Twist = 0,
  seconds: Seconds = 9,
  format: Format = :classic,
  rate: Rate = 60,
  // Only numbered pictures are blurred.
  has_blur: Bool = false,
}

pub Design is Json

pub fn Design.ticks_per_lap(self) -> Int { @seconds * @rate }

// The zoom at one tick, with this design's twist. A GIF's lap has its own number of ticks.
pub fn Design.moment(self, tick: Int, ticks_per_lap: Int) -> Subject {
  :zoom(Instant { tick, ticks_per_lap, twist: F64(@twist) })
}

pub fn Design.shot(self, subject: Subject, longer_side: Int) -> Shot {
  (width, height) = @format.pixels(longer_side)
  Shot { subject, width, height }
}
