// The zoom, with the controls for playing it.
import icons { Icon }
import ../captions
import ../design { Format, rates }
import ../picture { Instant }
import ./dial { Dial }
import ./painter { Picture }
import ./playback
import ./studio

pub view Stage() {
  live instant = Instant {
    tick: playback.tick,
    ticks_per_lap: playback.ticks_per_lap,
    twist: dial.shown,
  }

  <section class="stage" aria-label="The zoom">
    <div class="theater">
      <div class="screen format-{studio.current.format.name}">
        <Picture
          house={studio.house}
          subject={:zoom(@instant)}
          label="The endless zoom"
          is_moving={playback.is_flying or dial.is_gliding}
        />
      </div>
    </div>
    <div class="console">
      <div class="transport">
        <Route/>
        <Timeline/>
        <Filming/>
      </div>
      <Dial/>
    </div>
  </section>
}

view Route() {
  <p class="route" role="status">
    if studio.flight is some(flight) {
      <strong>
        for i, title in captions.route(studio.house, flight) key i {
          if i > 0 { " → " }
          // Without this tag, names that read from right to left would swap places.
          <bdi>{title}</bdi>
        }
      </strong>
      <span>{captions.lap(flight)}</span>
    } else {
      <strong>"No frames lead back to {studio.house.rooms[studio.house.start].title()}."</strong>
      <span>"Hang a frame there that shows the room itself."</span>
    }
  </p>
}

view Timeline() {
  live is_stuck = studio.flight is none

  <div class="timeline">
    <button
      class="icon play"
      aria-label={if playback.is_flying { "Pause" } else { "Play" }}
      disabled={@is_stuck}
      on.click={playback.toggle()}
    >
      <Icon name={if playback.is_flying { icons.pause } else { icons.play }}/>
    </button>
    <input
      type="range"
      aria-label="Moment"
      min="0"
      max={playback.ticks_per_lap - 1}
      disabled={@is_stuck}
      value={playback.tick}
      on.input={playback.stop_at(value)}
    />
    <span class="counter">"{playback.tick + 1} / {playback.ticks_per_lap}"</span>
  </div>
}

view Filming() {
  <div class="filming">
    <label class="setting">
      <span>"Lap"</span>
      <input
        type="range"
        aria-label="Lap"
        min="2"
        max="20"
        value={studio.current.seconds}
        on.input={studio.adjust(it => it.seconds = value)}
        on.change={studio.settle()}
      />
      <span class="reading">"{studio.current.seconds} s"</span>
    </label>
    <select
      aria-label="Frame rate"
      value={studio.current.rate}
      on.change={studio.change(it => it.rate = value)}
    >
      for rate in rates { <option value={rate}>"{rate} fps"</option> }
    </select>
    <select
      aria-label="Picture shape"
      value={studio.current.format}
      on.change={studio.change(it => it.format = value)}
    >
      for format in Format.all { <option value={format.name}>{format.label}</option> }
    </select>
  </div>
}
