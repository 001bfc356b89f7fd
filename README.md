# The Room Inside Itself

Furnish a few rooms whose pictures show one another, and get an endless zoom that twists into a
seamless spiral. Save any moment as a PNG up to 7,680 pixels long, or a whole lap as a looping GIF.

It's written in Stet, whose pages are experimental, and it has been tried only in Chromium.
`stet run --watch` serves it, and `stet release` writes it to site/dist/.

## Open questions

- **Should a twisted camera still make a lap's whole turns?** It does, as the caption says. So if a
  lap turns over 180° the dial's way, the spiral is tight, and after several turns it spins more
  than it advances. Leaving them out would be calmer, but the picture would jump as the dial left 0.
- **Should the page keep several houses?** It keeps one, and can't export it. A house that has been
  replaced, or a room that has been removed, lasts only as long as Undo does.
- **Should the zoom go through mirrors, or past furniture?** It does neither. Nor are there buttons
  to put one frame in front of another, since their order also chooses the loop.
- **Must a wall of frames play smoothly?** A room that's covered in 24 pictures of itself takes some
  80 times as long to paint as the first example.

## Using it

- **Furnish.** Open a room, and add pieces from the buttons below it. Drag one, or move it with the
  arrow keys. Its square handle resizes it, and the one on top turns it. Tab selects each piece in
  turn, and Enter goes to its settings.
- **Link.** Click a frame, and choose the room that it shows, which may be the one that it hangs in.
- **Fly.** The caption gives the loop, and how much one lap shrinks and turns. If a room has several
  frames that lead back, select the one you want and press "Fly through this one".
- **Twist.** Turn the dial, for up to three spirals either way.
- **Save.** The zoom holds its moment while you choose a size.

"Start from" has other houses and an empty room, and asks before one replaces your own. Help lists
the keys. Your work is kept in the browser. Undo takes back up to 200 changes, until the page is
reloaded or another tab changes the house. Each press of an arrow key counts as one.

A house has up to six rooms, of 24 pieces each. A mirror shows its own room in reverse, but the zoom
goes only through frames. The frame that it goes through is drawn in front of everything else, since
anything over the vanishing point would grow to fill the screen. Removing a room empties the frames
that showed it.

## The rules, and how they're checked

The proofs cover calls that return. That painting always ends, and doesn't panic, is only tested.

**The zoom follows only frames that lead back to its starting room, and says so if there are none.**
These are proved (loops.stet, flight.stet, picture.stet, house.stet):

- The chosen frames lead from the starting room back to it, through no room twice. The zoom stays
  in the starting room, with none chosen, only if no way back exists.
- The camera's gates are those very frames, in order, and it's never in a room that's off the loop.
- A room's order of painting has each piece once, with the zoom's frame in front.
- A selected frame is judged to have no way back only if it has none.

Where the camera is within a room is only tested, against a plain model, in generated loops of one
to six rooms that start in any room. That the frames are painted where the camera finds them, and
what the page says about them, is only tested too.

**The frame after the last is exactly the first.** It's proved that any frame of the animation and
the one a lap later are the same, byte for byte (picture.stet). It's also proved that each frame
moves the camera's clock on by an equal share of the lap, to within rounding, and that the last
share completes it (flight.stet). Turning that clock into a view takes logarithms, and is only
tested: in those generated loops and at each twist, a full lap arrives where it began, and each
step goes equally far down, including the one from the last frame to the first. That the page's
counter and a GIF's frames come round at the end of the lap is only tested too.

**Nesting stops only when a room is smaller than a pixel.** There's no limit on depth. These are
proved, one room at a time (scene.stet, grid.stet):

- Until a room's diagonal is less than a pixel's width, the pixel is offered every shape that's
  close to it, from front to back.
- In such a room it goes into every close picture that it touches, unless what's in front of that
  picture leaves it under 0.1% of the pixel.

The geometry is only tested: that a shape which touches a pixel counts as close, at any width of
pixel, and how much of the pixel it covers. So are a pixel's width, and how the colors that it finds
are added up, partly against a slow model.

It's also proved that no frame shows a room that's missing, and that a piece's size and position
are always within the limits that are worked out for it. That those limits keep its corners inside
the room is only tested.

**These rules are only tested:**

- **The spiral.** A whole twist has no seam, and has as many arms as the dial says. To the right,
  they wind clockwise on their way out. A lap's turn tightens it, or loosens it by half at most,
  and things always move outward as the camera flies. Only the count of degrees behind this is
  proved (flight.stet). A seam does show while the dial is between two notches, so the dial always
  settles on one, and only whole twists are saved.
- **Sharpness.** While the zoom moves, a busy device paints fewer, larger pixels. A paused picture
  has all of its screen's, up to 4,096 on its longer side.
- **Stills.** Each of the three sizes is saved and read back. The smallest is compared with what the
  rules paint at every pixel, and the others in 25 rows from the first to the last.
- **GIFs.** Each of the three sizes is saved and read back, and loops at the lap's length. Every
  frame of the smallest, and one of each other, is compared with what the rules paint for that time.
- **The page.** The figures in the caption, editing by pointer and by keyboard, Undo and keeping the
  work. Its canvases are compared with what the rules paint, at twenty points each. That the work
  outlasts a killed browser has only been tried by hand.

## How it's made

| In site/src | |
|-|-|
| piece, house, design | What someone makes, and the rules that it keeps |
| loops, flight | The cycle of frames, and the camera's twisted path down it |
| art/ | The rooms and furniture, as outlines that are sharp at any scale |
| grid, scene, picture | Painting, which follows each pixel in through the frames |
| film, gif/ | A lap as a GIF |
| darkroom | What workers call as Wasm. Their rows are put on a 2D canvas |
| app, ui/ | All of the vars and views |

The page uses Stet's look, icons, dialog, menus, tabs, toasts, tooltips and shortcuts, extra/undo,
and the divider of extra/panes. It leaves `Panes` itself, because on a phone the two sides become
one page that scrolls. It leaves extra/zoomable and extra/gestures, since the camera flies by itself
and a drag moves one piece, and extra/sortable, since pieces are placed freely and aren't a list.
