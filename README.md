# The Room Inside Itself

This page is for someone who makes looping animations. You furnish a few rooms whose pictures show
one another, and it flies down them in an endless zoom that can twist into a seamless spiral. You
can save any moment as a PNG up to 7,680 pixels long, or a whole lap as a looping GIF or as numbered
PNGs for a video editor.

It's written in Stet, whose pages are experimental, and it has been tried only in Chromium.

## Make your first loop

Run this in the project's folder, and open the address that it prints.

```sh
stet run --watch
```

1. The page opens on "Three rooms", with the zoom on the left and the Study on the right. If it
   opens on earlier work of yours, choose "Three rooms" under "Start from".
2. In the Study, click the big frame above the sideboard. Beside "Shows", press "Study". The frame
   now holds the room that it hangs in, and the caption under the zoom says:

   > Study → Study
   >
   > Each lap shrinks 2.5× and doesn't turn.

3. Drag the Twist dial to the 1 on its right. The rooms join into one spiral.
4. Press "Save". Under "The whole lap, as a looping GIF", press "480 × 360". When it has been
   painted, the page says "Saved room-inside-itself.gif.", and that file is in your downloads.

Help lists the keys. To publish the page, `stet release` writes it to site/dist/. To check a change,
run `stet prove --thorough` and then `stet test --thorough --scripts`.

## What is proved, and what is only tested

The proofs cover the page's calculations. In every row, only tests check that the controls use those
calculations, that the results are shown and saved, and that painting finishes without a crash.

| Subject | This is proved | This is only tested |
|-|-|-|
| **The loop** (loops, flight, picture, house) | The zoom's frames lead back to the starting room, through no room twice, and the camera takes those frames in order and is in no other room. The zoom, or a selected frame, is judged to have no way back only if it has none. A room's painting order has each piece once, with the zoom's frame in front. | The painting keeps to that order, and puts each frame where the camera expects it. Within a room, the camera agrees with a simpler one. |
| **A seamless lap** (picture, flight) | Frames that are a lap apart are the same, byte for byte, though just because the count starts again. Frames divide the lap equally, to within rounding. | A lap arrives where it began, and the step from its last frame to its first goes as far as any other. |
| **Nesting** (scene, grid) | Until a room is smaller than a pixel, all shapes that are judged to be near the pixel are found, from front to back. It enters each of their pictures that it touches, unless what's in front leaves under 0.1% of it clear. At any depth, it enters none that it misses. | The painter's measurements, which those proofs take on trust, are right: a pixel's width, which shapes are near it, how much each covers and where it lands. Its colors add up. |
| **Reversal** (piece, flight) | Only a frame is ever reversed, and a new one isn't. Moving it, restyling it or changing its room leaves the switch alone, and the switch leaves those alone. A lap is counted as twice around just when an odd number are reversed, and its turn is the sum of its frames' turns as you see them. | The pictures are the right way round, on the screen and in every file, and the camera flies that lap. The switch outlasts the removal of a room. |
| **The spiral** (flight) | The angle that it's built from closes up, and leads outward. | The picture has no seam, and has the right arms. |
| **The house** (house, piece) | No frame shows a missing room. No name is over one line or 20 characters. A piece keeps to the limits that are worked out for it. | Those limits keep its corners in the room. A name is cut in the right place, in older work too. |
| **Removing a room** (app, ui/consent) | The page removes one only after a yes. Undo, Redo and "Start from" replace the whole house, and are outside this proof. | The question names the room that goes, whatever another tab does. |
| **House files** (house_file) | Every design reads back exactly from its file. A file opens only as the design that it spells out, within the limits on rooms, names, pieces, twist, lap and rate. | A bad file gets its message, and changes nothing. |
| **ZIPs** (parts, zip) | Each picture that's added gets the next number, and goes last in its ZIP or begins the next one, after the house. No ZIP adds up to more than the limit that it was given. Two have the same name only if they have the same picture numbers. | Every frame is painted and saved, in a sound ZIP with the right name. The limit is 500,000,000 bytes. A picture is refused only if no ZIP could hold it. |
| **Rates and blur** (flight, picture) | The last frame at or before a moment is found. Eight pictures are averaged to within half a level. | The page goes by the rate. The right eight moments are painted, and nothing else is blurred. |
| **Stopping a save** (numbered) | The check on "From picture" passes just the whole numbers of the lap. | What's saved and said after Cancel or a failure is right, as is the time that's left. A click outside stops nothing. |
| **The rest** | None of these is proved. | Stills, GIFs, the caption, sharpness, editing by pointer and keyboard, Undo and keeping the work all follow the rules below. |

The tests compare every pixel of the smallest still, GIF and lap, and samples of the larger ones and
of the screen. They use small ZIPs, and slow/long_lap.py, which the gate doesn't run, checks
full-size ones. Touch and composed words are emulated, and no real phone or keyboard has been tried.
Two things have only been tried by hand: that the work outlasts a killed browser, and a failure
after some ZIPs were saved.

## The rules

### Rooms and pieces

- **Furnishing.** The buttons below the open room add pieces. Drag one, or move it with the arrow
  keys. Its square handle resizes it, and the one on top turns it. Tab selects each piece in turn,
  and Enter goes to its settings. No piece leaves its room.
- **Presses.** A press selects the piece under it, which moves just as far as the pointer does, even
  if the page is scrolled meanwhile.
- **Frames.** A frame can show any room of the house, including its own, and never a missing one.
- **Names.** A room's name is one line of up to 20 characters, where an emoji counts as two or more.
  What's typed past that is cut, even while it's being composed, and never through an emoji. A line
  break becomes a space. Work that the browser already keeps with a longer name loads with that name
  cut, but a file with one is refused.
- **Removing a room.** "Remove room" always asks first, by name, and the answer that has the focus
  keeps the room. Removing one is a step of Undo, and empties the frames that showed it. If another
  tab changes that room or the number of rooms while you're being asked, none is removed, and the
  page says so.

### The zoom

- **The loop.** The zoom follows only frames that lead back to its starting room, and says so if
  there are none. The caption gives the loop, and how much one lap shrinks and turns. If a room has
  several frames that lead back, select one and press "Fly through this one". The zoom's frame is
  drawn in front, since anything over the vanishing point would grow to fill the screen.
- **Laps.** The frame after the last is exactly the first, at any rate, blurred or not.
- **Nesting** stops only when a room's diagonal is less than a pixel's width.
- **Twist.** The dial gives up to three spiral arms either way. To the right, they wind clockwise on
  their way out. A lap's turn tightens the spiral, or loosens it by half at most, and things always
  move outward as the camera flies. A seam shows only between two notches, so the dial always
  settles on one, and only whole twists are saved.
- **Rates.** Beside Lap, choose 24, 25, 30, 50 or 60 frames a second. The counter, the Moment
  slider, the step keys and stills go by those frames, and GIFs are always at 25. Any change of
  rate, even by Undo, moves to the last frame at or before the one that was showing.
- **Sharpness.** While the zoom moves, a busy device paints fewer, larger pixels. A paused picture
  has all of its screen's, up to 4,096 on its longer side.

### Reversed frames

- A frame's "Reversed" switch swaps left and right in its picture, as a mirror does. Left and right
  are the frame's own, so they turn with it. The frame keeps its place, size, turn and look, and its
  room is edited the right way round.
- Everything in the picture is reversed, including what its frames and mirrors show, so two
  reversals cancel. The screen, the workshop and all that's saved agree on which way round it is.
- Only frames have the switch. It's off for a new one, and in examples, older work and older files.
  It stays as it is when the frame is moved, restyled, emptied or given another room. Each press is
  one step of Undo.
- The switch has no say in which frames the zoom takes. The caption gives the turn that you see, so
  inside a reversed picture a clockwise turn counts as counterclockwise.
- If an odd number of the zoom's frames are reversed, a lap goes twice around the loop, in the
  seconds that Lap gives, and the caption says so. The second time undoes the first one's turn, so
  the lap doesn't turn. Each arm of a spiral is a whole lap, and so has every room once each way
  round.

### Saving pictures

- **Stills and GIFs** each come in three sizes, and a GIF loops at the lap's length. The zoom holds
  its moment while Save is open.
- **Numbered pictures** are the lap's frames as PNGs, from lap-0001.png on, at 1280, 1920 or 3840 on
  the longer side. Unless it's blurred, each has the pixels of that frame's still. All are of the
  design as it was when you began.
- **Motion blur** makes each numbered picture the average of eight sharp ones, taken 1/32, 3/32,
  5/32 and 7/32 of a frame before and after it. Nothing else is blurred.
- **ZIPs** hold those pictures, each exactly once and in order, in at most 500,000,000 bytes apiece.
  Each is named after its first and last pictures, as room-inside-itself-0538-0540.zip is, so the
  names show whether one is missing. Each opens by itself, and is saved as soon as the next picture
  won't fit in it. Its files are all dated 1980. If the browser asks, allow several downloads, since
  the page can't tell when one has been blocked.
- **Stopping a save.** Escape, or a click or tap outside, closes Save. But while it's painting,
  Escape counts as Cancel, and a click or tap outside does nothing. Cancel drops a still or a GIF,
  and closes Save. If numbered pictures are canceled or fail, the unfinished ZIP is dropped, and
  Save stays open to say which were saved. To finish later, set "From picture" to a whole number
  within the lap. Pictures keep their numbers.

### Keeping your work

- **The browser** keeps one house, with its rate, blur and reversals, even if it's killed. Examples
  and older work have 60 frames a second, without blur.
- **Undo** takes back up to 200 changes, until the page is reloaded or another tab changes the
  house. Each press of an arrow key counts as one.
- **Files** keep other houses. room-inside-itself.json is the whole design, and opens again exactly
  as it was. Every ZIP holds it, and Save offers it alone too.
- **"Start from"** has other houses, an empty room and "Open a house…", which reads such a file.
  Each is a step of Undo, and asks before it replaces your own work.
- **A bad file** is refused before any question, and changes nothing. That's one that isn't a house,
  has a field that the page doesn't know, reverses a piece that isn't a frame, breaks any of the
  page's limits or is over 10 MB, which is several hundred times the size of any house.

## Limits

- A house has up to six rooms, of 24 pieces each.
- The zoom goes only through frames, though a mirror shows its own room in reverse. There are no
  buttons to put one frame in front of another.
- A twisted camera keeps a lap's whole turns. So if a lap turns over 180° the dial's way, the spiral
  is tight, and after several turns it spins more than it advances.
- A wall of 24 frames needn't play smoothly. It takes some 80 times as long to paint as the first
  example.
- A Chromium that has only just started may hold no more than 500 MB for the page, and then a lap
  can fail just after its first full ZIP. "From picture" finishes it. slow/long_lap.py can hit this.
- On a phone, if Name is scrolled out of sight in the middle of a word, a tap on a room's tab or on
  Undo only accepts the word and scrolls back to it. It takes a second tap, and nothing is lost.
- After a name has been cut, the browser's own undo does nothing in Name. The page's Undo works.

## How it's made

| In site/src | |
|-|-|
| piece, naming, house, design | What someone makes, and the rules that it keeps |
| loops, flight | The cycle of frames, and the camera's twisted path down it |
| art/ | The rooms and furniture, as outlines that are sharp at any scale |
| grid, scene, picture | Painting, which follows each pixel in through the frames |
| film, gif/ | A lap as a GIF |
| numbered, parts, zip | A lap as numbered pictures, in ZIPs |
| house_file, kept | A design as a file, and as the browser keeps it |
| golden/ | A house that an earlier version saved, for the tests |
| darkroom | What workers call as Wasm. Their rows are put on a 2D canvas |
| app, ui/ | All of the vars and views |
| visitor.tests, samples.tests | The steps and the houses that tests share |

The page uses Stet's look, icons, dialog, menus, tabs, toasts, tooltips and shortcuts, extra/undo,
and the divider of extra/panes. It leaves `Panes` itself, because on a phone the two sides become
one page that scrolls. It leaves extra/zoomable and extra/gestures, since the camera flies by itself
and a drag moves one piece, and extra/sortable, since pieces are placed freely and aren't a list.
It leaves uploads too, since nothing is sent, and "Open a house…" has to be an item of a menu.
