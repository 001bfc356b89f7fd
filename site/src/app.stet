import site
import ./examples
import ./picture { Instant }
import ./ui/painter { Picture }

const config = site.Config { wasm: ["site/src/darkroom"] }

var house = examples.three_rooms()
var tick = 0

task fly {
  loop {
    _ = await Window.next_frame()
    @tick += 1
  }
}

view Page() {
  <main>
    <h1>"The Room Inside Itself"</h1>
    <Picture
      house={@house}
      subject={:zoom(Instant { tick: @tick, ticks_per_lap: 720, twist: 0.0 })}
      label="The endless zoom"
      is_moving={true}
    />
  </main>
}
