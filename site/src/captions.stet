// What the page says about the rooms, the zoom and the saving of a lap.
import ./flight { Flight }
import ./house { House }
import ./loops { Standing }
import ./numbered { Progress }
import ./piece { Piece }

pub fn route(house: House, flight: Flight) -> List<Text> {
  rooms = flight.frames.map(frame => frame.room) + [house.start]
  rooms.map(room => house.rooms[room].title())
}

pub fn lap(flight: Flight) -> Text {
  times = if flight.shrink < 99.95 {
    flight.shrink.to_fixed(1)
  } else {
    flight.shrink.round().to_int_clamped().with_commas()
  }

  way = if flight.turn > 0 { "clockwise" } else { "counterclockwise" }
  turning = if flight.turn == 0 { "doesn't turn" } else { "turns {flight.turn.abs()}° {way}" }
  twice = if flight.goes_twice {
    " It goes around twice, since once would end reversed."
  } else {
    ""
  }

  "Each lap shrinks {times}× and {turning}.{twice}"
}

pub fn twist(notch: Int) -> Text {
  if notch == 0 { return "No twist" }
  side = if notch > 0 { "right" } else { "left" }
  "{notch.abs().with_noun("spiral", "spirals")} to the {side}"
}

pub fn piece_name(house: House, piece: Piece) -> Text {
  if piece.kind != :frame { return piece.kind.label }
  room = house.rooms.get(piece.shows else return "Empty frame") else return "Frame"
  "Frame showing {room.title()}"
}

pub fn standing(house: House, frame: Standing) -> Text {
  start = house.rooms[house.start].title()
  match frame {
    :taken => "The zoom flies through this frame, so it stays in front."
    :passed_over => "This frame leads back to {start} too."
    :doubles_back => "This frame leads back to {start}, but the zoom would pass a room twice."
    :no_way_back => "This frame is no step on a way back to {start}."
    :not_reached => "The zoom from {start} doesn't come through this room."
    :empty => "This frame is empty. Choose a room for it to show."
  }
}

pub fn reached(progress: Progress, spent: Duration) -> Text {
  picture = "Picture {progress.reached} of {progress.last}."
  seconds = progress.seconds_left(spent) else return picture
  "{picture} About {rough_time(seconds)} left."
}

fn rough_time(seconds: Int) -> Text {
  if seconds <= 55 { return "{max(seconds.ceil_div(5), 1) * 5} seconds" }
  minutes = (seconds + 30) / 60
  if minutes < 120 { minutes.with_noun("minute", "minutes") } else { "{(minutes + 30) / 60} hours" }
}

pub fn saved_pictures(progress: Progress) -> Text {
  match progress.unsaved - progress.first {
    0 => "No pictures were saved."
    1 => "Picture {progress.first} was saved."
    else => "Pictures {progress.first} to {progress.unsaved - 1} were saved."
  }
}
