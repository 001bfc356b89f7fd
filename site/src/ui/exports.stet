// Makes the files that can be saved. A slow one calls `report` with how far it has got.
import browser
import json
import worker
import ../darkroom
import ../design { Design }
import ../film
import ../gif/encoding
import ../house { House }
import ../house_file
import ../numbered { Progress }
import ../parts { Part, first_part }
import ../picture { Shot }
import ../zip
import ./painter { CannotPaint, paint_bands, worker_count }

const rows_at_once = 240

// This is a port so that a test can fill a ZIP with a few pictures.
pub port PartSize {
  limit() -> Int
}

pub data FullSize {}

pub FullSize is PartSize {
  fn limit(self) -> Int { parts.max_size }
}

pub fn saved_house(design: Design) -> File {
  File([house_file.write(design)], house_file.name, type: "application/json")
}

pub fn still(house: House, shot: Shot, report: fn(F64)) -> File {
  canvas = OffscreenCanvas(shot.width, shot.height)
  pen = canvas.get_context("2d") else fail CannotPaint {}
  for top in 0..shot.height by rows_at_once {
    bottom = min(top + rows_at_once, shot.height)
    for band in await paint_bands(house, shot, top, bottom) {
      pen.put_image_data(band.pixels, 0, band.top)
    }

    report(F64(bottom) / F64(shot.height))
  }

  File(
    [await canvas.convert_to_blob(type: "image/png")],
    "room-inside-itself.png",
    type: "image/png",
  )
}

pub fn animation(design: Design, size: Int, report: fn(F64)) -> File {
  design_json = json.encode(design)
  palette = await worker.run(() => darkroom.film_palette(design_json)) else fail CannotPaint {}
  (width, height) = design.format.pixels(size)
  var parts: List<Uint8Array> = [Uint8Array(encoding.header(width, height, palette.colors))]
  ticks = List.filled_by(film.frame_count(design), tick => tick)
  for batch in ticks.chunks(worker_count()) {
    frames = await all_of(batch, tick => {
      await worker.run(() => darkroom.film_frame(design_json, size, palette, tick))
        else fail CannotPaint {}
    })

    for frame in frames { parts.push(Uint8Array(frame)) }
    report(F64(batch[0] + batch.size) / F64(ticks.size))
  }

  parts.push(Uint8Array([encoding.trailer]))
  File(parts, "room-inside-itself.gif", type: "image/gif")
}

// Each ZIP is downloaded as soon as it's full, and isn't kept after that.
pub fn save_pictures(design: Design, size: Int, first: Int, report: fn(Progress)) {
  var progress = Progress(first, design.ticks_per_lap())
  house = zip.entry(house_file.name, house_file.write(design), saved_house(design))
  var part = first_part(house, first, PartSize.limit())
  for number in first..=progress.last {
    progress.reached = number
    report(progress)
    shot = numbered.shot(design, size, number)
    png = await still(design.house, shot, painted => report(Progress { ..progress, painted }))
    contents = await Files.read_bytes(png) else fail CannotPaint {}
    if part.add(contents, png) is some(full) {
      Files.download(zipped(full))
      progress.unsaved = full.next()
    }
  }

  Files.download(zipped(part))
  report(Progress { ..progress, unsaved: part.next(), painted: 1.0 })
}

fn zipped(part: Part<File>) -> File {
  var pieces = part.entries.map(it => Blob([Uint8Array(it.header()), it.body]))
  pieces.push(Blob([Uint8Array(zip.directory(part.entries))]))
  File(pieces, part.name(), type: "application/zip")
}
