// Makes the files that can be saved, and leaves it to the caller to download them. A slow one calls
// `report` with how far it has got.
import browser
import json
import worker
import ../darkroom
import ../design { Design }
import ../film
import ../gif/encoding
import ../house { House }
import ../house_file
import ../numbered { Progress }
import ../parts { Part, first_part }
import ../picture { Shot }
import ../zip
import ./painter { CannotPaint, paint_bands, worker_count }

const rows_at_once = 240

// This is a port so that a test can fill a ZIP with a few pictures.
pub port PartSize {
  limit() -> Int
}

pub data FullSize {}

pub FullSize is PartSize {
  fn limit(self) -> Int { parts.max_size }
}

pub fn saved_house(design: Design) -> File {
  File([house_file.write(design)], house_file.name, type: "application/json")
}

pub fn still(house: House, shot: Shot, report: fn(F64)) -> File {
  File([await paint_png(house, shot, report)], "room-inside-itself.png", type: "image/png")
}

fn paint_png(house: House, shot: Shot, report: fn(F64)) -> Blob {
  canvas = OffscreenCanvas(shot.width, shot.height)
  pen = canvas.get_context("2d") else fail CannotPaint {}
  for top in 0..shot.height by rows_at_once {
    bottom = min(top + rows_at_once, shot.height)
    for band in await paint_bands(house, shot, top, bottom) {
      pen.put_image_data(band.pixels, 0, band.top)
    }

    report(F64(bottom) / F64(shot.height))
  }

  await canvas.convert_to_blob(type: "image/png")
}

pub fn animation(design: Design, size: Int, report: fn(F64)) -> File {
  design_json = json.encode(design)
  palette = await worker.run(() => darkroom.film_palette(design_json)) else fail CannotPaint {}
  (width, height) = design.format.pixels(size)
  var sections: List<Uint8Array> = [Uint8Array(encoding.header(width, height, palette.colors))]
  ticks = List.filled_by(film.frame_count(design), tick => tick)
  for batch in ticks.chunks(worker_count()) {
    frames = await all_of(batch, tick => {
      await worker.run(() => darkroom.film_frame(design_json, size, palette, tick))
        else fail CannotPaint {}
    })

    for frame in frames { sections.push(Uint8Array(frame)) }
    report(F64(batch[0] + batch.size) / F64(ticks.size))
  }

  sections.push(Uint8Array([encoding.trailer]))
  File(sections, "room-inside-itself.gif", type: "image/gif")
}

// Each ZIP is passed to `hand_over` as soon as it's full, and isn't kept after that.
pub fn zipped_pictures(
  design: Design,
  size: Int,
  first: Int,
  hand_over: fn(File),
  report: fn(Progress),
) {
  var progress = Progress(first, design.ticks_per_lap())
  house_entry = zip.entry<Blob>(house_file.name, house_file.write(design), saved_house(design))
  var part = first_part(house_entry, first, PartSize.limit())
  for number in first..=progress.last {
    progress.reached = number
    report(progress)
    shot = numbered.shot(design, size, number)
    png = await paint_png(design.house, shot, painted => report(Progress { ..progress, painted }))
    contents = Uint8Array(await png.array_buffer()).list()
    if part.add(contents, png) is some(full) {
      hand_over(zipped(full))
      progress.unsaved = full.next()
    }
  }

  hand_over(zipped(part))
  report(Progress { ..progress, unsaved: part.next(), painted: 1.0 })
}

fn zipped(part: Part<Blob>) -> File {
  var pieces = part.entries.map(it => Blob([Uint8Array(it.header()), it.body]))
  pieces.push(Blob([Uint8Array(zip.directory(part.entries))]))
  File(pieces, part.name(), type: "application/zip")
}
