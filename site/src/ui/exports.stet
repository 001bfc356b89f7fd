// Makes the files that can be saved. Each calls `report` with the share that's done.
import browser
import ../house { House }
import ../picture { Shot }
import ./painter { CannotPaint, paint_bands }

const rows_at_once = 240

pub fn still(house: House, shot: Shot, report: fn(F64)) -> File {
  canvas = OffscreenCanvas(shot.width, shot.height)
  pen = canvas.get_context("2d") else fail CannotPaint {}
  for top in 0..shot.height by rows_at_once {
    bottom = min(top + rows_at_once, shot.height)
    for band in await paint_bands(house, shot, top, bottom) {
      pen.put_image_data(band.pixels, 0, band.top)
    }

    report(F64(bottom) / F64(shot.height))
  }

  File(
    [await canvas.convert_to_blob(type: "image/png")],
    "room-inside-itself.png",
    type: "image/png",
  )
}
