// The part of the page that runs as Wasm. A House guards its fields, so it has to cross as JSON,
// and its rules are checked as it's read.
import json { Json }
import ./design { Design }
import ./film
import ./gif/palette { Palette }
import ./house { House }
import ./picture { Shot }

fn decoded<T: Json>(text: Str) -> T {
  json.try_decode<T>(text) else panic("the page sends only what it has encoded")
}

export fn paint(house_json: Str, shot: Shot, top: Int, bottom: Int) -> List<u8> {
  picture.paint(decoded<House>(house_json), shot, top, bottom)
}

export fn film_palette(design_json: Str) -> Palette {
  film.palette_for(decoded<Design>(design_json))
}

export fn film_frame(design_json: Str, size: Int, palette: Palette, tick: Int) -> List<u8> {
  film.frame(decoded<Design>(design_json), size, palette, tick)
}
