# The Room Inside Itself

Furnish a few rooms whose pictures show one another, and get an endless zoom that twists into a
seamless spiral. Save any moment as a PNG up to 7,680 pixels long, or a whole lap as a looping GIF
or as numbered PNGs for a video editor.

It's written in Stet, whose pages are experimental, and it has been tried only in Chromium.
`stet run --watch` serves it, and `stet release` writes it to site/dist/.

## Using it

- **Furnish.** Open a room, and add pieces from the buttons below it. Drag one, or move it with the
  arrow keys. Its square handle resizes it, and the one on top turns it. Tab selects each piece in
  turn, and Enter goes to its settings. A dragged piece moves just as far as the pointer does, even
  if the page is scrolled meanwhile.
- **Link.** Click a frame, and choose the room that it shows, which may be the one that it hangs in.
- **Reverse.** A frame's "Reversed" switch swaps left and right in its picture, as a mirror does.
- **Fly.** The caption gives the loop, and how much one lap shrinks and turns. If a room has several
  frames that lead back, select the one you want and press "Fly through this one".
- **Twist.** Turn the dial, for up to three spirals either way.
- **Time.** Beside Lap, choose 24, 25, 30, 50 or 60 frames a second. The counter, the Moment slider,
  the step keys and stills go by those frames, and GIFs stay at 25. Any change of rate, even by
  Undo, moves to the last frame at or before the one that was showing.
- **Save.** The zoom holds its moment while you choose a size. A click or tap outside Save closes
  it, unless it's painting, and then does nothing.

"Start from" has other houses and an empty room, and asks before one replaces your own. Help lists
the keys. Your work is kept in the browser, with its rate and blur. Examples and older work have 60
frames a second, without blur. Undo takes back up to 200 changes, until the page is reloaded or
another tab changes the house. Each press of an arrow key counts as one.

The frame that the zoom goes through is drawn in front of everything else, since anything over the
vanishing point would grow to fill the screen.

"Remove room" always asks first, by name, and the answer that has the focus keeps the room. Removing
one is a step of Undo, and empties the frames that showed it. If another tab changes that room or
the number of rooms while you're being asked, none is removed, and the page says so.

### Reversed frames

- Left and right are the frame's own, so they turn with it. The frame keeps its place, size, turn
  and look, and its room is still edited the right way round.
- Everything in the picture is reversed, including what its frames and mirrors show, so two
  reversals cancel. The screen, the workshop and all that's saved agree on which way round it is.
- Only frames have the switch. It's off for a new one, and in examples, older work and older files.
  It stays as it is when the frame is moved, restyled, emptied or given another room. Each press is
  one step of Undo, and it's kept with the work and in the house's file.
- The switch has no say in which frames the zoom takes. The caption gives the turn that you see, so
  inside a reversed picture a clockwise turn counts as counterclockwise.
- If an odd number of the zoom's frames are reversed, a lap goes twice around the loop, in the
  seconds that Lap gives, and the caption says so. The second time undoes the first one's turn, so
  the lap doesn't turn. Each arm of a spiral is a whole lap, and so has every room once each way
  round.

### Taking a lap to a video editor

- **Numbered pictures.** Save offers each frame of the lap as a PNG, from lap-0001.png on, at 1280,
  1920 or 3840 on the longer side. Each has the pixels of that frame's still, and all are of the
  design as it was when you began.
- **Motion blur** makes each one the average of eight sharp pictures, taken 1/32, 3/32, 5/32 and
  7/32 of a frame before and after it. The screen, stills and GIFs stay sharp.
- **Parts.** They come in ZIPs of at most 500,000,000 bytes. Each is named after its first and last
  pictures, as room-inside-itself-0538-0540.zip is, so the names show whether one is missing. Each
  opens by itself, and is saved as soon as the next picture won't fit in it. If the browser asks,
  allow several downloads, since the page can't tell when one has been blocked. The files in a ZIP
  are all dated 1980.
- **Stopping.** After Cancel or a failure, the unfinished ZIP is dropped, and Save says which
  pictures were saved. Escape counts as Cancel. To finish later, set "From picture" to a whole
  number within the lap. Pictures keep their numbers.

### Keeping a house in a file

Every ZIP holds room-inside-itself.json, which is the whole design, and Save offers it alone too.
"Open a house…", under "Start from", reads one back as a step of Undo, and asks before it replaces
your own work. A file that isn't a house, has a field that the page doesn't know, reverses a piece
that isn't a frame, or breaks any of the page's limits is refused before any question, and changes
nothing. So is one of over 10 MB, which is several hundred times the size of any house.

## Limits

- A house has up to six rooms, of 24 pieces each. A room's name is one line of up to 20 characters,
  where an emoji counts as two or more. What's typed past that is cut, even while it's still being
  composed, and never through an emoji. A line break becomes a space. Work that the browser already
  keeps with a longer name loads with that name cut, but a file with one is refused.
- On a phone, if Name is scrolled out of sight in the middle of a word, a tap on a room's tab or on
  Undo only accepts the word and scrolls back to it. It takes a second tap, and nothing is lost.
- After a name has been cut, the browser's own undo does nothing in Name. The page's Undo works.
- The browser keeps one house, and files keep the others.
- The zoom goes only through frames, though a mirror shows its own room in reverse. There are no
  buttons to put one frame in front of another.
- A twisted camera keeps a lap's whole turns. So if a lap turns over 180° the dial's way, the spiral
  is tight, and after several turns it spins more than it advances.
- A wall of 24 frames needn't play smoothly. It takes some 80 times as long to paint as the first
  example.

## The rules, and how they're checked

The proofs cover the page's calculations. For every rule below, only tests check that the controls
use those calculations, that the results are shown and saved, and that painting always finishes
without a crash.

**The zoom follows only frames that lead back to its starting room, and says so if there are none.**
These are proved (loops.stet, flight.stet, picture.stet, house.stet):

- The chosen frames lead from the starting room back to it, through no room twice. The zoom finds
  no loop only if there is none.
- The camera's route is those very frames, in order, and it's never in a room that's off the loop.
- The order that's worked out for painting a room has each piece once, with the zoom's frame in
  front.
- A selected frame is judged to have no way back only if it has none.

That the painting keeps to that order, and puts each frame where the camera expects it, is only
tested. So is where the camera is within a room, which is compared with a simpler camera in random
loops of one to six rooms, with any start and any frames reversed.

**The frame after the last is exactly the first.** These are proved (picture.stet, flight.stet):

- Any frame of the animation and the one a lap later are the same, byte for byte, at any rate,
  blurred or not.
- The frames divide the lap's time equally, to within rounding.

The first holds just because the count of frames starts again. That the zoom doesn't jump there is
only tested: in those random loops and at each twist, a full lap arrives where it began, and the
step from the last frame to the first goes as far as any other.

**A reversed frame swaps left and right, and two reversals cancel.** These are proved (piece.stet,
flight.stet):

- Only a frame is ever reversed, even in a file. A new one isn't. Moving it, restyling it or
  changing its room leaves the switch alone, and the switch leaves those alone.
- A lap is counted as twice around if the loop has an odd number of reversed frames, and otherwise
  as once.
- The turn that's worked out for a lap is the sum of its frames' turns, where each reversed picture
  changes the sign of all that are inside it.

The pictures are only tested: that a reversed one is the mirror image of the plain one, that the
camera really flies that lap, and that the screen, the workshop, a still, a GIF and a numbered
picture have a cat on the side where it belongs. So is that a frame stays reversed when a room is
removed. That a house with no reversed frame looks as it did is tested by checksums from before
there were any, of small pictures of every example and of one full still.

**Nesting stops only when a room is smaller than a pixel.** A pixel gets its color by being followed
in through frames and mirrors, with no limit on depth. These are proved (scene.stet, grid.stet):

- Until a room's diagonal is less than a pixel's width, the search for shapes near the pixel leaves
  out none that's judged to be near, and lists them from front to back.
- In such a room, the pixel goes into each near picture that it touches, unless what's in front
  leaves under 0.1% of the pixel clear.
- However deep it goes, it enters no picture that it misses.

Those proofs take the painter's own measurements on trust. So these are only tested: how wide a
pixel is, which shapes are near it, how much of it each one covers, where it lands inside a picture,
and how its colors are added up.

**No frame shows a missing room, and no piece leaves its room.** The first is proved (house.stet).
So is that a piece's size and position stay within the limits that are worked out for it
(piece.stet). That those limits keep its corners inside the room is only tested.

**A room is removed only after you agree.** The compiler checks that the page can remove a room only
with a consent (app.stet, ui/room_list.stet), and it's proved that one is given only after a yes
(ui/consent.stet). That the question names the room that then goes is only tested. Undo, Redo and
"Start from" replace the whole house, and are no part of that proof.

**A lap's ZIPs have every frame exactly once, in order.** These are proved, for one picture at a
time (parts.stet, zip.stet):

- A picture gets the next number, and goes after those that are in the part already. If it doesn't
  fit, that part is handed over as it was, and the next begins with the house and that picture.
- A part's files, headers and directory never add up to more than the limit that it was given.
- Two parts have the same name only if they begin and end at the same picture numbers.

That the page paints each frame in turn, gives the limit of 500,000,000, joins those pieces and
saves each part is only tested. So are how a name is spelled, the ZIP format, against Python's, and
that a picture is refused only if no part could hold it. The page tests use small parts, and compare
every pixel of a lap. slow/long_lap.py, which the gate doesn't run, checks full-size ones with
unzip.

**Every house that's saved opens again as it was.** It's proved that no house has a name of more
than one line or 20 characters (house.stet), and that any design reads back from its file as exactly
that design (house_file.stet). Where a name is cut is only tested, and so is loading older work that
has a longer one. test/composing.py composes words in Chromium, and no real keyboard has been tried.

**No file gives a house that breaks the page's rules.** It's proved that a file opens only as the
design that it spells out, and that this keeps the limits on rooms, names, pieces, twist, lap and
rate. It's only tested that a bad file gets its message and no crash, and leaves the work and Undo
alone.

**These rules are only tested, apart from the small parts that are called proved:**

- **Rates.** That the page goes by the rate, and moves when it changes. Finding the last frame at or
  before a moment is proved (flight.stet).
- **Motion blur.** Which eight moments are painted, and that nothing else is blurred. Only their
  averaging is proved, to within half a level (picture.stet).
- **Stopping.** What's saved and said after Cancel or a failure, the time that's left, and that a
  click outside Save stops nothing. A failure after some parts were saved has only been tried by
  hand. It's proved that the check on "From picture" passes just the whole numbers of the lap
  (numbered.stet).
- **The spiral.** A whole twist has no seam, and has as many arms as the dial says. To the right,
  they wind clockwise on their way out. A lap's turn tightens it, or loosens it by half at most,
  and things always move outward as the camera flies. What's proved is the angle that the spiral is
  built from, and not the picture (flight.stet). A seam does show while the dial is between two
  notches, so the dial always settles on one, and only whole twists are saved.
- **Sharpness.** While the zoom moves, a busy device paints fewer, larger pixels. A paused picture
  has all of its screen's, up to 4,096 on its longer side.
- **Stills.** Each of the three sizes is saved and read back. The smallest is compared with what the
  rules paint at every pixel, and the others in 25 rows from the first to the last.
- **GIFs.** Each of the three sizes is saved and read back, and loops at the lap's length. Every
  frame of the smallest, and one of each other, is compared with what the rules paint for that time.
- **Presses.** A press selects the piece that's under it, and the piece moves only as the pointer
  does. That's tried in windows of random sizes, scrolled before and during the drag, by mouse and
  by emulated touch. No real phone has been tried.
- **The page.** The figures in the caption, editing by pointer and by keyboard, the Reversed switch,
  Undo and keeping the work. Its canvases are compared with what the rules paint, at twenty points
  each. That the work outlasts a killed browser has only been tried by hand.

## How it's made

| In site/src | |
|-|-|
| piece, naming, house, design | What someone makes, and the rules that it keeps |
| loops, flight | The cycle of frames, and the camera's twisted path down it |
| art/ | The rooms and furniture, as outlines that are sharp at any scale |
| grid, scene, picture | Painting, which follows each pixel in through the frames |
| film, gif/ | A lap as a GIF |
| numbered, parts, zip | A lap as numbered pictures, in ZIPs |
| house_file, kept | A design as a file, and as the browser keeps it |
| golden/ | A house that an earlier version saved, for the tests |
| darkroom | What workers call as Wasm. Their rows are put on a 2D canvas |
| app, ui/ | All of the vars and views |

The page uses Stet's look, icons, dialog, menus, tabs, toasts, tooltips and shortcuts, extra/undo,
and the divider of extra/panes. It leaves `Panes` itself, because on a phone the two sides become
one page that scrolls. It leaves extra/zoomable and extra/gestures, since the camera flies by itself
and a drag moves one piece, and extra/sortable, since pieces are placed freely and aren't a list.
It leaves uploads too, since nothing is sent, and "Open a house…" has to be an item of a menu.
