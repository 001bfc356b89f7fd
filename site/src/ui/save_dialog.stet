// Saves the moment that's on the screen, a whole lap, or the house.
import widgets/dialog
import ../captions
import ../numbered
import ./painter { Picture }
import ./playback
import ./saver { Headway, saver }
import ./studio

// These are the lengths of a picture's longer side.
const still_sizes = [1920, 3840, 7680]
const animation_sizes = [320, 480, 720]
const numbered_sizes = [1280, 1920, 3840]

// The button is the one that says Close or Cancel.
type WayOut = button | escape | click_outside
type Response = ignore | close | cancel | cancel_and_close

// Save stays open when numbered pictures are canceled, to say which of them were saved.
table response_to(way: WayOut, headway: Headway?) -> Response {
  _                  | none                  => :close
  :click_outside     | some(_)               => :ignore
  :button or :escape | some(:file(_))        => :cancel_and_close
  :button or :escape | some(:pictures(_, _)) => :cancel
}

pub view SaveDialog(on.close) {
  live saving = saver()

  fn try_to_leave(way: WayOut) {
    response = response_to(way, @saving.headway)
    if response is :cancel | :cancel_and_close { @saving.cancel() }
    if response is :close | :cancel_and_close { on.close() }
  }

  // Escape also sends on.close, just before on.cancel. That's harmless, since a click outside never
  // does more than Escape would. A click that's ignored mustn't even take the focus from Cancel.
  <dialog.Dialog
    class="save-dialog"
    aria-label="Save"
    on.close={try_to_leave(:click_outside)}
    on.cancel={try_to_leave(:escape)}
    on.mousedown={if @saving.is_busy and event.target_is_self { event.prevent_default() }}
  >
    <h2>"Save"</h2>
    <ThisMoment saving={@saving}/>
    <WholeLap saving={@saving}/>
    <h3>"The house, to open again"</h3>
    <button type="button" class="house" disabled={@saving.is_busy} on.click={@saving.save_house()}>
      "Save the house"
    </button>
    <Footer saving={@saving} on.leave={try_to_leave(:button)}/>
  </dialog.Dialog>
}

view ThisMoment(saving: saver) {
  live moment = studio.current.moment(playback.tick, playback.ticks_per_lap)

  <div
    class="preview"
    style.aspect-ratio="{studio.current.format.across} / {studio.current.format.down}"
  >
    <Picture house={studio.house} subject={@moment} label="This moment"/>
  </div>
  <h3>"This moment, as a still picture"</h3>
  <Sizes
    sizes={still_sizes}
    is_disabled={saving.is_busy}
    on.choose={saving.start(:still(@moment), value)}
  />
}

view WholeLap(saving: saver) {
  var from_picture = "1"

  fn start_pictures(size: Int) {
    count = studio.current.ticks_per_lap()
    if numbered.parse_number(@from_picture, count) is some(first) {
      saving.start(:pictures(first), size)
    } else {
      saving.refuse("“From picture” must be a whole number from 1 to {count}.")
      Window.focus("from-picture")
    }
  }

  if studio.flight is none {
    <h3>"The whole lap, as a GIF or numbered pictures"</h3>
    <p class="note">"There's no lap until some frames lead back to the starting room."</p>
  } else {
    <h3>"The whole lap, as a looping GIF"</h3>
    <Sizes
      sizes={animation_sizes}
      is_disabled={saving.is_busy}
      on.choose={saving.start(:animation, value)}
    />
    <h3>"The whole lap, as numbered pictures"</h3>
    <p class="note">
      "{playback.ticks_per_lap} PNGs at {studio.current.rate} frames a second, in ZIPs."
    </p>
    <PictureOptions from_picture={edit @from_picture} is_disabled={saving.is_busy}/>
    <Sizes
      sizes={numbered_sizes}
      suffix=", numbered"
      is_disabled={saving.is_busy}
      on.choose={start_pictures(value)}
    />
  }
}

view PictureOptions(edit from_picture: Text, is_disabled: Bool) {
  <div class="options">
    <label>
      <input
        type="checkbox"
        role="switch"
        disabled={is_disabled}
        checked={studio.current.has_blur}
        on.change={studio.change(it => it.has_blur = checked)}
      />
      "Motion blur"
    </label>
    <label>
      "From picture"
      <input
        id="from-picture"
        inputmode="numeric"
        disabled={is_disabled}
        value={edit @from_picture}
      />
    </label>
  </div>
}

view Footer(saving: saver, on.leave) {
  <footer>
    // This changes too often for a screen reader to announce, so it's outside the status.
    if saving.headway is some(:pictures(progress, spent)) {
      <p class="reached">{captions.reached(progress, spent)}</p>
    }
    <p role="status">{saving.notice}</p>
    if saving.headway is some(headway) {
      <progress aria-label="Painted so far" value={headway.share_done()}></progress>
    }
    <button class="ghost" autofocus={saving.is_busy} on.click={on.leave()}>
      if saving.is_busy { "Cancel" } else { "Close" }
    </button>
  </footer>
}

// A screen reader says `suffix` after each size, to tell it from the same size in another row.
view Sizes(sizes: [Int], is_disabled: Bool, suffix: Str = "", on.choose: Int) {
  <div class="sizes">
    for size in sizes {
      (width, height) = studio.current.format.pixels(size)
      <button
        type="button"
        aria-label="{width} × {height}{suffix}"
        disabled={is_disabled}
        on.click={on.choose(size)}
      >
        "{width} × {height}"
      </button>
    }
  </div>
}
