// The design that's being worked on.
import ../design { Design }
import ../examples
import ../flight { Flight }

pub var current = Design { house: examples.three_rooms() }
pub live house = @current.house
pub live flight = Flight.through(@house)

pub fn change(make_change: fn(edit Design)) { make_change(edit @current) }
