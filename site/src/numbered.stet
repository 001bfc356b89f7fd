// One lap of the zoom, as numbered pictures.
import ./design { Design }
import ./picture { Shot }

// Pictures are numbered from 1, as the counter's frames are.
pub fn shot(design: Design, size: Int, number: Int) -> Shot {
  moment = design.moment(number - 1, design.ticks_per_lap())
  Shot { ..design.shot(moment, size), is_blurred: design.has_blur }
}

// Returns none for anything but a whole number within the lap.
pub fn parse_number(typed: Str, count: Int) -> Int? {
  claim every number: Int {
    (result == number) == (typed.trim().to_int() == number and 1 <= number <= count)
  }

  number = try typed.trim().to_int()
  if 1 <= number <= count { number } else { none }
}

// How far the saving of pictures `first` to `last` has got. Those before `unsaved` have been saved,
// and `painted` is the share of picture `reached` that's done.
pub data Progress { first: Int, last: Int, unsaved: Int, reached: Int, painted: F64 = 0.0 }

pub fn Progress.new(first: Int, last: Int) -> Progress {
  Progress { first, last, unsaved: first, reached: first }
}

pub fn Progress.share_done(self) -> F64 {
  (F64(@reached - @first) + @painted) / F64(@last - @first + 1)
}

// Returns none until there's something to go by.
pub fn Progress.seconds_left(self, spent: Duration) -> Int? {
  done = @share_done()
  if done == 0.0 { return none }
  (F64(spent.ms()) / 1000.0 * (1.0 - done) / done).round().to_int()
}
