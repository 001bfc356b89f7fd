// The settings of the selected piece.
import icons { Icon }
import ../captions
import ../house { Place }
import ../loops { standing_of }
import ../piece { Piece, Pose, largest_size, smallest_size }
import ./furnishing
import ./studio
import ./tool { Tool }

// Tab can't get here from a piece without selecting all those that are in front of it.
pub fn take_focus() { Window.focus("inspector") }

pub view Inspector(piece: Piece, place: Place) {
  <div id="inspector" class="settings" role="group" aria-label="The selected piece" tabindex="-1">
    <header>
      <h2>{piece.kind.label}</h2>
      <button class="small" on.click={furnishing.change(it => it.styled((it.style + 1) % 4))}>
        <Icon name={icons.palette}/>"Restyle"
      </button>
      if piece.kind != :frame {
        <Tool label="Send to back" icon={icons.send_to_back} on.click={furnishing.reorder(0)}/>
        <Tool
          label="Bring to front"
          icon={icons.bring_to_front}
          on.click={furnishing.reorder(studio.room.pieces.size - 1)}
        />
      }
      <Tool label="Remove piece" icon={icons.trash_2} on.click={furnishing.remove()}/>
      <button class="small ghost" on.click={studio.select(none)}>"Done"</button>
    </header>
    if piece.kind == :frame {
      <Contents frame={piece}/>
      <label class="reversal">
        <input
          type="checkbox"
          role="switch"
          checked={piece.is_reversed}
          on.change={furnishing.change(it => it.reversed(checked))}
        />
        "Reversed"
      </label>
    }
    <label class="setting">
      <span>"Size"</span>
      <input
        type="range"
        aria-label="Size"
        min={smallest_size}
        max={largest_size}
        value={piece.pose.size}
        on.input={furnishing.adjust(it => it.posed(Pose { ..it.pose, size: value }))}
        on.change={studio.settle()}
      />
      <span class="reading">"{piece.pose.size}%"</span>
    </label>
    <label class="setting">
      <span>"Turn"</span>
      <input
        type="range"
        aria-label="Turn"
        min="-180"
        max="180"
        value={piece.pose.turn}
        on.input={furnishing.adjust(it => it.posed(Pose { ..it.pose, turn: value }))}
        on.change={studio.settle()}
      />
      <span class="reading">"{piece.pose.turn}°"</span>
    </label>
    if piece.kind == :frame { <Standing place={place}/> }
    if piece.kind == :mirror {
      <p class="note">
        "A mirror shows its own room in reverse. The zoom goes only through frames."
      </p>
    }
  </div>
}

view Contents(frame: Piece) {
  <div class="setting" role="group" aria-label="Shows">
    <span>"Shows"</span>
    <div class="choices">
      for position, room in studio.house.rooms key position {
        <button
          class="small"
          aria-label="Show {room.title()}"
          aria-pressed={frame.shows == position}
          on.click={furnishing.change(it => it.showing(position))}
        >
          {room.title()}
        </button>
      }
    </div>
  </div>
}

view Standing(place: Place) {
  live standing = standing_of(studio.house, place)

  <p class="note">
    <span>{captions.standing(studio.house, @standing)}</span>
    if @standing == :passed_over {
      <button class="small" on.click={furnishing.reorder(0)}>"Fly through this one"</button>
    }
  </p>
}
