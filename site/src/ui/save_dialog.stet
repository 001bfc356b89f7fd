// Saves the moment that's on the screen, a whole lap, or the house.
import browser
import tasks
import widgets/dialog
import ../captions
import ../numbered { Progress }
import ../picture { Instant, Subject }
import ./exports
import ./painter { Picture }
import ./playback
import ./studio

// These are the lengths of a picture's longer side.
const still_sizes = [1920, 3840, 7680]
const animation_sizes = [320, 480, 720]
const numbered_sizes = [1280, 1920, 3840]

type Product = still | animation

pub view SaveDialog(on.close) {
  var progress = 0.0
  var notice = ""
  var from_picture = "1"
  var pictures = Progress(1, playback.ticks_per_lap)
  var time_spent = 0s
  live moment: Subject = :zoom(Instant {
    tick: playback.tick,
    ticks_per_lap: playback.ticks_per_lap,
    twist: F64(studio.current.twist),
  })

  live is_busy = save.running or save_pictures.running

  fn make(product: Product, size: Int) -> File {
    // Another tab may change the design before this is done.
    design = copy studio.current
    match product {
      :still =>
        await exports.still(design.house, design.shot(@moment, size), done => @progress = done)
      :animation => await exports.animation(design, size, done => @progress = done)
    }
  }

  action save(product: Product, size: Int) {
    skip if running

    (@progress, @notice) = (0.0, "Painting…")
    file = await make(product, size) catch _ {
      @notice = "This browser couldn't make that. Try a smaller size."
      return
    }

    download(file)
  }

  fn download(file: File) {
    Files.download(file)
    @notice = "Saved {file.name}."
  }

  action save_pictures(size: Int) {
    skip if running

    design = copy studio.current
    count = design.ticks_per_lap()
    first = numbered.parse_number(@from_picture, count) else {
      @notice = "“From picture” must be a whole number from 1 to {count}."
      Window.focus("from-picture")
      return
    }

    began = Clock.monotonic()
    (@pictures, @notice) = (Progress(first, count), "Painting…")

    // Even a panic, as when a worker runs out of memory, has to end by saying what was saved.
    await tasks.isolated(() => await exports.save_pictures(design, size, first, latest => {
      (@pictures, @progress) = (latest, latest.share_done())
      @time_spent = Clock.monotonic() - began
    })) catch _ {
      @notice = "This browser couldn't go on. {captions.saved_pictures(@pictures)}"
      return
    }

    @notice = captions.saved_pictures(@pictures)
  }

  // Numbered pictures are only stopped, so that the dialog can stay and say which were saved.
  fn close() {
    if save_pictures.running {
      save_pictures.stop()
      @notice = "Canceled. {captions.saved_pictures(@pictures)}"
      return
    }

    save.stop()
    on.close()
  }

  // A click outside sends on.close, and Escape sends that and then on.cancel. While Save paints,
  // only Escape counts, and the click doesn't even take the focus from Cancel.
  <dialog.Dialog
    class="save-dialog"
    aria-label="Save"
    on.close={if not @is_busy { close() }}
    on.cancel={if @is_busy { close() }}
    on.mousedown={if @is_busy and event.target_is_self { event.prevent_default() }}
  >
    <h2>"Save"</h2>
    <div
      class="preview"
      style.aspect-ratio="{studio.current.format.across} / {studio.current.format.down}"
    >
      <Picture house={studio.house} subject={@moment} label="This moment"/>
    </div>
    <h3>"This moment, as a still picture"</h3>
    <Sizes sizes={still_sizes} is_disabled={@is_busy} on.choose={save(:still, value)}/>
    if studio.flight is none {
      <h3>"The whole lap, as a GIF or numbered pictures"</h3>
      <p class="note">"There's no lap until some frames lead back to the starting room."</p>
    } else {
      <h3>"The whole lap, as a looping GIF"</h3>
      <Sizes sizes={animation_sizes} is_disabled={@is_busy} on.choose={save(:animation, value)}/>
      <h3>"The whole lap, as numbered pictures"</h3>
      <p class="note">
        "{playback.ticks_per_lap} PNGs at {studio.current.rate} frames a second, in ZIPs."
      </p>
      <div class="options">
        <label>
          <input
            type="checkbox"
            role="switch"
            disabled={@is_busy}
            checked={studio.current.has_blur}
            on.change={studio.change(it => it.has_blur = checked)}
          />
          "Motion blur"
        </label>
        <label>
          "From picture"
          <input
            id="from-picture"
            inputmode="numeric"
            disabled={@is_busy}
            value={edit @from_picture}
          />
        </label>
      </div>
      <Sizes
        sizes={numbered_sizes}
        suffix=", numbered"
        is_disabled={@is_busy}
        on.choose={save_pictures(value)}
      />
    }
    <h3>"The house, to open again"</h3>
    <button
      type="button"
      class="house"
      disabled={@is_busy}
      on.click={download(exports.saved_house(studio.current))}
    >
      "Save the house"
    </button>
    <footer>
      // This changes too often for a screen reader to announce, so it's outside the status.
      if save_pictures.running {
        <p class="reached">{captions.reached(@pictures, @time_spent)}</p>
      }
      <p role="status">{@notice}</p>
      if @is_busy {
        <progress aria-label="Painted so far" value={@progress}></progress>
      }
      <button class="ghost" autofocus={@is_busy} on.click={close()}>
        if @is_busy { "Cancel" } else { "Close" }
      </button>
    </footer>
  </dialog.Dialog>
}

// A screen reader says `suffix` after each size, to tell it from the same size in another row.
view Sizes(sizes: [Int], is_disabled: Bool, suffix: Str = "", on.choose: Int) {
  <div class="sizes">
    for size in sizes {
      (width, height) = studio.current.format.pixels(size)
      <button
        type="button"
        aria-label="{width} × {height}{suffix}"
        disabled={is_disabled}
        on.click={on.choose(size)}
      >
        "{width} × {height}"
      </button>
    }
  </div>
}
