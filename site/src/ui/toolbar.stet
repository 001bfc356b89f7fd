// The top of the page, and the keyboard's shortcuts.
import browser
import icons { Icon }
import widgets/menus
import widgets/shortcuts { Command }
import widgets/toasts
import ../examples { Example }
import ../house_file
import ./furnishing
import ./playback
import ./save_dialog { SaveDialog }
import ./studio
import ./tool { Tool }

type Shortcut = undo | redo | remove | play | previous_frame | next_frame

const commands: List<Command<Shortcut>> = [
  Command { id: Shortcut.play, label: "Play or pause", keys: "k" },
  Command { id: Shortcut.previous_frame, label: "One moment earlier", keys: "j" },
  Command { id: Shortcut.next_frame, label: "One moment later", keys: "l" },
  Command { id: Shortcut.remove, label: "Remove the piece", keys: "delete" },
  Command { id: Shortcut.remove, label: "Remove the piece", keys: "backspace" },
  Command { id: Shortcut.undo, label: "Undo", keys: "mod+z" },
  Command { id: Shortcut.redo, label: "Redo", keys: "mod+shift+z" },
]

var listener = shortcuts.Listener()

pub fn press_key(event: KeyEvent) {
  match @listener.press(event, commands) else return {
    :undo => studio.step_back()
    :redo => studio.step_forward()
    :remove => furnishing.remove()
    :play => playback.toggle()
    :previous_frame => playback.stop_at(playback.tick - 1)
    :next_frame => playback.stop_at(playback.tick + 1)
  }
}

task report_unreadable {
  run while studio.was_unreadable

  toasts.show(
    "Your saved rooms couldn't be read, so here is an example.",
    kind: :warning,
    duration: 0s,
  )
}

pub view Toolbar() {
  <header>
    <h1>"The Room " <em>"Inside Itself"</em></h1>
    <Help/>
    <Tool
      label="Undo"
      icon={icons.undo_2}
      disabled={not studio.can_undo}
      on.click={studio.step_back()}
    />
    <Tool
      label="Redo"
      icon={icons.redo_2}
      disabled={not studio.can_redo}
      on.click={studio.step_forward()}
    />
    <menus.Menu class="ghost">
      view label() { "Start from" <Icon name={icons.chevron_down}/> }
      for example in Example.all {
        <menus.MenuItem on.click={await studio.start_from(example.design())}>
          {example.label}
        </menus.MenuItem>
      }
      <hr/>
      <menus.MenuItem on.click={document.element("input#house-file").show_picker()}>
        "Open a house…"
      </menus.MenuItem>
    </menus.Menu>
    <HouseChooser/>
    <button class="primary" on.click={playback.set_saving(true)}>
      <Icon name={icons.download}/>"Save"
    </button>
  </header>
  if playback.is_saving { <SaveDialog on.close={playback.set_saving(false)}/> }
}

action open_house(file: File) {
  queue if running

  contents = if Files.size(file) <= house_file.max_size {
    await Files.read_bytes(file)
  } else {
    none
  }

  if contents is some(bytes) and house_file.read(bytes) is some(design) {
    await studio.start_from(design)
  } else {
    toasts.show(
      "That file isn't a house that this page can open. Nothing was changed.",
      kind: :error,
      duration: 10s,
    )
  }
}

// This is outside the menu, which has closed by the time that a file is chosen.
view HouseChooser() {
  // A new key replaces the field, so that the same file can be chosen again.
  var files_chosen = 0

  <input
    type="file"
    id="house-file"
    aria-label="A saved house"
    accept=".json,application/json"
    hidden
    key={@files_chosen}
    on.change={
      for file in event.files { open_house(file) }
      @files_chosen += 1
    }
  />
}

view Help() {
  <menus.Popover
    class="ghost icon"
    aria-label="Help"
    data-tip="Help"
    popup_label="How it works"
    popup_class="help"
  >
    view label() { <Icon name={icons.circle_question_mark}/> }
    <p>
      "Each frame shows a room. When some frames lead from the starting room back to it, the zoom flies through them forever."
    </p>
    <p>"The twist dial joins each room to the ones inside it, as a spiral."</p>
    <p>"Tab selects each piece in turn. The arrow keys move it, and Enter goes to its settings."</p>
    <shortcuts.Sheet commands={commands.filter(it => it.keys != "backspace")}/>
  </menus.Popover>
}
