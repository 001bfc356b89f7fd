# The Room Inside Itself

Furnish a few rooms whose pictures show one another, and get an endless zoom that twists into a
seamless spiral. Save any moment as a PNG up to 7,680 pixels long, or a whole lap as a looping GIF.

It's written in Stet, whose pages are experimental, and it has been tried only in Chromium.
`stet run --watch` serves it, and `stet release` writes it to site/dist/.

## Using it

- **Furnish.** Open a room, and add pieces from the buttons below it. Drag one, or move it with the
  arrow keys. Its square handle resizes it, and the one on top turns it.
- **Link.** Click a frame, and choose the room that it shows, which may be the one that it hangs in.
- **Fly.** The caption gives the loop, and how much one lap shrinks and turns. If a room has several
  frames that lead back, select the one you want and press "Fly through this one".
- **Twist.** Turn the dial, for up to three spirals either way.
- **Save.** The zoom holds its moment while you choose a size.

"Start from" has other houses and an empty room, and Help lists the keys. Your work is kept in the
browser. Undo takes back a change, until the page is reloaded or another tab changes the house.

A house has up to six rooms, of 24 pieces each. A mirror shows its own room in reverse, but the zoom
goes only through frames. The frame that it goes through is drawn in front of everything else, since
anything over the vanishing point would grow to fill the screen. Removing a room empties the frames
that showed it.

## The rules, and how they're checked

The proofs cover calls that return. That painting always ends, and doesn't panic, is only tested.

**The zoom follows only frames that lead back to its starting room, and says so if there are none.**
It's proved that the chosen frames lead from the starting room back to it, through no room twice,
and that none are chosen only if no way back exists (loops.stet, flight.stet). That the camera goes
through those frames, and what the page says about them, is only tested.

**The frame after the last is exactly the first.** It's proved that any frame of the animation and
the one a lap later are the same, byte for byte (picture.stet). That holds because time is counted
in whole frames, which wrap around. That there's no jump at the wrap is only tested, by flying the
camera a full lap without wrapping, in generated houses and at each twist.

**Nesting stops only when a room is smaller than a pixel.** There's no limit on depth. It's proved
that a pixel is followed inward until its room's diagonal is less than the pixel's width, or it
meets no more pictures, or what's in front hides over 99.9% of it (scene.stet). Finding the shapes
near a pixel, and working out its width and color, is only tested, partly against a slow model. A
pixel that straddles several pictures goes into the one that it sees most of, and takes the wall
colors of the others. While the zoom moves, a busy device paints fewer, larger pixels. A paused or
saved picture has them all, up to 4,096 a side on the screen.

It's also proved that no frame shows a room that's missing, and that a piece's size and position
are always within the limits that are worked out for it. That those limits keep its corners inside
the room is only tested.

These are only tested: that a whole twist has no seam, the figures in the caption, editing, Undo,
keeping the work, and the saved files. The page tests compare the canvases, and all of a saved PNG
and GIF, with what the rules paint. A seam does show while the dial is between two notches, so the
dial always settles on one, and only whole twists are saved.

## How it's made

| In site/src | |
|-|-|
| piece, house, design | What someone makes, and the rules that it keeps |
| loops, flight | The cycle of frames, and the camera's twisted path down it |
| art/ | The rooms and furniture, as outlines that are sharp at any scale |
| grid, scene, picture | Painting, which follows each pixel in through the frames |
| film, gif/ | A lap as a GIF |
| darkroom | What workers call as Wasm. Their rows are put on a 2D canvas |
| app, ui/ | All of the vars and views |

The page uses Stet's look, icons, dialog, menus, tabs, toasts, tooltips and shortcuts, extra/undo,
and the divider of extra/panes. It leaves `Panes` itself, because on a phone the two sides become
one page that scrolls. It leaves extra/zoomable and extra/gestures, since the camera flies by itself
and a drag moves one piece, and extra/sortable, since pieces are placed freely and aren't a list.
