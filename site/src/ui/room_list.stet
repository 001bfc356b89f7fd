// The house's rooms, and the settings of the one that's open.
import browser
import icons { Icon }
import widgets/tabs
import ../art/backdrop { wall_color }
import ../house { Theme, max_rooms }
import ./consent { Consent }
import ./painter { Picture }
import ./studio
import ./tool { Tool }

fn add_room() {
  studio.change(it => _ = it.house.add_room(it.house.freshest_theme()))
  studio.open(studio.house.rooms.size - 1)
}

action ask_to_remove() {
  skip if running

  if await consent.ask(studio.open_room) is some(agreed) { remove_as_agreed(agreed) }
}

// app.stet claims that nothing else removes a room.
pub fn remove_as_agreed(agreed: Consent) {
  studio.select(none)
  studio.change(it => it.house.remove_room(agreed.room))
}

pub view RoomTabs() {
  live positions = List.filled_by(studio.house.rooms.size, position => position)

  <div class="rooms">
    <tabs.Tabs
      id="rooms"
      aria-label="Rooms"
      items={@positions}
      selected={studio.open_room}
      on.select={studio.open(value)}
    >
      view label(position) {
        room = studio.house.rooms.get(position) else return
        <span class="thumbnail" aria-hidden="true">
          <Picture house={studio.house} subject={:room(position)} label={room.title()}/>
        </span>
        <span class="title">{room.title()}</span>
      }
    </tabs.Tabs>
    if studio.house.rooms.size < max_rooms {
      <button class="plain add" on.click={add_room()}>
        <span class="thumbnail"><Icon name={icons.plus}/></span>
        <span class="title">"New room"</span>
      </button>
    }
  </div>
}

pub view RoomSettings() {
  <div class="settings" role="group" aria-label="This room">
    <header>
      <h2>{studio.room.title()}</h2>
      if studio.open_room == studio.house.start {
        <span class="badge primary">"The zoom starts here"</span>
      } else {
        <button class="small" on.click={studio.change(it => it.house.start_in(studio.open_room))}>
          <Icon name={icons.flag}/>"Start the zoom here"
        </button>
      }
      <Tool
        label="Remove room"
        icon={icons.trash_2}
        disabled={studio.house.rooms.size == 1}
        on.click={ask_to_remove()}
      />
    </header>
    <NameField/>
    <div class="setting" role="group" aria-label="Walls">
      <span>"Walls"</span>
      for theme in Theme.all { <Swatch theme={theme}/> }
    </div>
    <p class="note">"Drag a piece to move it. Click a frame to choose its room."</p>
  </div>
}

// This has no maxlength, which lets a composed word run over, and cuts a flag or a family in two.
view NameField() {
  // What follows the caret as an edit begins. Typing in the middle mustn't push it off the end.
  var rest = ""

  fn note_rest() {
    field = document.element("input#room-name")
    if field.selection_end is some(caret) {
      @rest = String.slice(field.value, caret, field.value.utf16_size())
    }
  }

  // A key or a paste is one edit, and begins with beforeinput. A composed word is one edit too, but
  // sends beforeinput for each of its keys. So for a word the rest is noted once, as composing
  // starts, and no part of the word itself can be taken for it.
  <label class="setting">
    <span>"Name"</span>
    <input
      id="room-name"
      value={studio.room.name}
      on.beforeinput={
        if browser.event_of(event.handle)?.as<InputEvent>()?.is_composing == false { note_rest() }
      }
      on.compositionstart={note_rest()}
      on.input={studio.adjust(it => it.house.rename(studio.open_room, value, spared: @rest))}
      on.change={studio.settle()}
    />
  </label>
}

view Swatch(theme: Theme) {
  wall = wall_color(theme)

  <button
    class="plain swatch"
    aria-label={theme.label}
    data-tip={theme.label}
    aria-pressed={theme == studio.room.theme}
    style.background-color="rgb({wall.red} {wall.green} {wall.blue})"
    on.click={studio.change(it => it.house.redecorate(studio.open_room, theme))}
  ></button>
}
