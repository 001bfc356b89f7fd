// Saves the moment that's on the screen, or a whole lap.
import browser
import widgets/dialog
import ../picture { Instant, Subject }
import ./exports
import ./painter { Picture }
import ./playback
import ./studio

// These are the lengths of a picture's longer side.
const still_sizes = [1920, 3840, 7680]
const animation_sizes = [320, 480, 720]

type Product = still | animation

pub view SaveDialog(on.close) {
  var progress = 0.0
  var notice = ""
  live moment: Subject = :zoom(Instant {
    tick: playback.tick,
    ticks_per_lap: playback.ticks_per_lap,
    twist: F64(studio.current.twist),
  })

  fn make(product: Product, size: Int) -> File {
    // Another tab may change the design before this is done.
    design = copy studio.current
    match product {
      :still =>
        await exports.still(design.house, design.shot(@moment, size), done => @progress = done)
      :animation => await exports.animation(design, size, done => @progress = done)
    }
  }

  action save(product: Product, size: Int) {
    skip if running

    (@progress, @notice) = (0.0, "Painting…")
    file = await make(product, size) catch _ {
      @notice = "This browser couldn't make that. Try a smaller size."
      return
    }

    download(file)
  }

  fn download(file: File) {
    Files.download(file)
    @notice = "Saved {file.name}."
  }

  fn close() {
    save.stop()
    on.close()
  }

  <dialog.Dialog aria-label="Save" on.close={close()}>
    <h2>"Save"</h2>
    <div
      class="preview"
      style.aspect-ratio="{studio.current.format.across} / {studio.current.format.down}"
    >
      <Picture house={studio.house} subject={@moment} label="This moment"/>
    </div>
    <h3>"This moment, as a still picture"</h3>
    <Sizes sizes={still_sizes} is_disabled={save.running} on.choose={save(:still, value)}/>
    <h3>"The whole lap, as a looping GIF"</h3>
    if studio.flight is none {
      <p class="note">"There's no lap until some frames lead back to the starting room."</p>
    } else {
      <Sizes
        sizes={animation_sizes}
        is_disabled={save.running}
        on.choose={save(:animation, value)}
      />
    }
    <h3>"The house, to open again"</h3>
    <button type="button" class="house" disabled={save.running} on.click={download(exports.saved_house(studio.current))}>
      "Save the house"
    </button>
    <footer>
      <p role="status">{@notice}</p>
      if save.running {
        <progress aria-label="Painted so far" value={@progress}></progress>
      }
      <button class="ghost" on.click={close()}>
        if save.running { "Cancel" } else { "Close" }
      </button>
    </footer>
  </dialog.Dialog>
}

view Sizes(sizes: [Int], is_disabled: Bool, on.choose: Int) {
  <div class="sizes">
    for size in sizes {
      (width, height) = studio.current.format.pixels(size)
      <button type="button" disabled={is_disabled} on.click={on.choose(size)}>
        "{width} × {height}"
      </button>
    }
  </div>
}
