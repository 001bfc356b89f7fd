// The side of the page where rooms are furnished.
import icons { Icon }
import page
import widgets/tabs
import ../house { max_pieces }
import ../piece { Kind }
import ./easel { Easel }
import ./furnishing
import ./inspector { Inspector }
import ./room_list { RoomSettings, RoomTabs }
import ./studio

pub view Workshop() {
  // A press keeps the space that the settings had. If shorter ones took their place, a page that's
  // scrolled to its end would slide down, and take the room from under the pointer.
  var settings_height = 0.0

  fn keep_space() {
    if page.rect("#settings") is some(box) { @settings_height = box.height }
  }

  <section class="workshop" aria-label="The rooms">
    <RoomTabs/>
    <tabs.Panel id="rooms" class="bench" on.pointerdown={keep_space()}>
      <Easel/>
      <Catalog/>
      <div id="settings" style.min-height="{@settings_height}px">
        if (studio.selected_piece, studio.selected) is (some(piece), some(place)) {
          <Inspector piece={piece} place={place}/>
        } else {
          <RoomSettings/>
        }
      </div>
    </tabs.Panel>
  </section>
}

table icon_of(kind: Kind) -> icons.Drawing {
  :frame     => icons.image
  :mirror    => icons.mirror_round
  :window    => icons.grid_2x2
  :shelf     => icons.library
  :bookcase  => icons.square_library
  :lamp      => icons.lamp_floor
  :armchair  => icons.armchair
  :sideboard => icons.columns_3
  :plant     => icons.sprout
  :clock     => icons.clock
  :rug       => icons.ellipse
  :cat       => icons.cat
}

view Catalog() {
  live is_full = studio.room.pieces.size == max_pieces

  <div class="catalog" role="group" aria-label="Add a piece">
    for kind in Kind.all {
      <button aria-label="Add {kind.name}" disabled={@is_full} on.click={furnishing.add(kind)}>
        <Icon name={icon_of(kind)}/>
        {kind.label}
      </button>
    }
  </div>
  if @is_full {
    <p class="muted">"This room is full. It holds {max_pieces} pieces."</p>
  }
}
