// A page for furnishing rooms whose pictures show one another, and flying down them forever.
import site
import extra/panes/divider { Divider }
import widgets/dialog { ConfirmDialog }
import widgets/toasts { ToastList }
import widgets/tooltips { Tooltips }
import ./house { House }
import ./ui/exports { FullSize, PartSize }
import ./ui/room_list
import ./ui/stage { Stage }
import ./ui/toolbar { Toolbar }
import ./ui/workshop { Workshop }

with PartSize = FullSize {}

// Nothing on the page removes a room but the function that needs her consent.
claim never uses House.remove_room except [room_list.remove_as_agreed]

const config = site.Config { base: "./", wasm: ["site/src/darkroom"] }

const narrowest_workshop = 380
const widest_workshop = 800

view Page() {
  var workshop_width = 436
  var width_when_grabbed = 0

  <div class="app dark" on.keydown={toolbar.press_key(event)}>
    <Toolbar/>
    <main style.--workshop-width="{@workshop_width}px">
      <Stage/>
      <Divider
        class="divider"
        label="The zoom's width"
        size={widest_workshop - @workshop_width}
        least={0}
        most={widest_workshop - narrowest_workshop}
        on.grab={@width_when_grabbed = @workshop_width}
        on.move={
          @workshop_width = (@width_when_grabbed - value).clamp(narrowest_workshop, widest_workshop)
        }
      />
      <Workshop/>
    </main>
    <ConfirmDialog/>
    <ToastList/>
    <Tooltips/>
  </div>
}
