// Saves the moment that's on the screen.
import browser
import widgets/dialog
import ../picture { Instant, Subject }
import ./exports
import ./painter { Picture }
import ./playback
import ./studio

// These are the lengths of a picture's longer side.
const still_sizes = [1920, 3840, 7680]

pub view SaveDialog(on.close) {
  var progress = 0.0
  var notice = ""
  live moment: Subject = :zoom(Instant {
    tick: playback.tick,
    ticks_per_lap: playback.ticks_per_lap,
    twist: F64(studio.current.twist),
  })

  action save(size: Int) {
    skip if running

    (@progress, @notice) = (0.0, "Painting…")
    file = await exports.still(
      studio.house,
      studio.current.shot(@moment, size),
      done => @progress = done,
    ) catch _ {
      @notice = "This browser couldn't make that. Try a smaller size."
      return
    }

    Files.download(file)
    @notice = "Saved {file.name}."
  }

  fn close() {
    save.stop()
    on.close()
  }

  <dialog.Dialog aria-label="Save" on.close={close()}>
    <h2>"Save"</h2>
    <div
      class="preview"
      style.aspect-ratio="{studio.current.format.across} / {studio.current.format.down}"
    >
      <Picture house={studio.house} subject={@moment} label="This moment"/>
    </div>
    <h3>"This moment, as a still picture"</h3>
    <div class="sizes">
      for size in still_sizes {
        (width, height) = studio.current.format.pixels(size)
        <button disabled={save.running} on.click={save(size)}>"{width} × {height}"</button>
      }
    </div>
    <footer>
      <p role="status">{@notice}</p>
      if save.running {
        <progress aria-label="Painted so far" value={@progress}></progress>
      }
      <button class="ghost" on.click={close()}>
        if save.running { "Cancel" } else { "Close" }
      </button>
    </footer>
  </dialog.Dialog>
}
