# Reviews

Both bugs below have been fixed, and the owner has answered their questions. README.md says what
holds today.

## 2027-01-08, at 6a4cea4

I drove the built page in headless Chromium, and found one bug.

### Bug: the page can save a house that it then refuses to open

**Input.** It needs a keyboard that composes text, such as a Japanese one, or a phone's that
underlines the word being typed. I sent the text by DevTools' `Input.imeSetComposition`, and tried
no real keyboard.

1. In "Three rooms", replace the Study's name with `Grandmother's `, and go on to compose
   `workroom`, which makes 22 characters.
2. With that word still being composed, tap the cat. Clicking it, closing the tab or reloading does
   the same. Accepting the word, Tab, or tapping a room or a button cuts the name to 20, as it should.
3. Press Save, and "Save the house".
4. Start from "An empty room", agree, and reload. Then open the file.

**Right answer.** The house opens as it was saved. README.md says that a name has up to 20
characters, and that "opening a saved house gives back exactly the design that was saved".

**What it did.** It kept all 22 characters, and said "Saved room-inside-itself.json." At step 4 it
said "That file isn't a house that this page can open. Nothing was changed." By then that file is
her only copy, and nothing tells her what's wrong with it. The house in a lap's ZIP is refused too.
The file opens once the name is shortened in a text editor.

### For the owner to decide

README.md names each of these, and each could hurt someone.

- **Should Save say that pictures "were saved", when it can't tell?** With downloads blocked, it
  said "Pictures 538 to 540 were saved.", and there was no file.
- **Should a lap that's finished later reuse its parts' names?** One from picture 540 came as
  room-inside-itself-part-01.zip, the name of the part that has the first pictures. If she lets the
  browser replace that file, they're lost.
- **Should a held arrow key use up Undo?** Each repeat is one of the 200 steps, and "Remove room"
  doesn't ask. I removed the Attic, and slid a clock left, right and left by three held keys, for
  300 repeats. Undo could no longer bring the Attic back.

### What I tried, and found nothing wrong with

- **Laps.** Twelve random loops of one to six rooms, with reversals, turns and twists, each as a ZIP
  and a GIF. None jumped, even from its last frame to its first. Each GIF matched its PNGs, and each
  caption matched my own sums.
- **Extremes.** Stills of 24 stacked frames or mirrors, a wall of frames, a lap of 1,080°, and one
  that shrinks 10^12 times. The slowest took 7 seconds at 1920.
- **Files.** 45 of them: cut short, doubled, deeply nested, with repeated or unknown fields, huge
  numbers, a reversed cat or mirror, or just past a limit. Only the good ones opened.
- **Keeping the work.** Two tabs, a frozen tab, the Back button, a killed browser, a damaged save,
  and another tab replacing the house while a lap was being saved.
- **Editing.** Undo of the switch, the rate and removed rooms, sliders pushed past a piece's limit,
  a drag that ends outside the room, and shortcuts while a dialog is open. Names with emoji, line
  breaks and control characters, odd text in "From picture", and Cancel followed by another save.

## 2027-01-08, a second review, at fe3d68b

I drove the built page in headless Chromium, by mouse, keys and emulated touch, and tried no real
phone. I found one bug. The code hasn't changed since the review above, so its bug is still open.

### Bug: after a frame's settings, pressing another piece throws it up the wall, or misses it

**Input.** It needs a window in which a frame's settings have to be scrolled to, as on a phone or a
small laptop. I saw it at 390 × 664, 390 × 844 and 820 × 1100 by touch, and at 1366 × 650 and
1280 × 600 by mouse. It doesn't happen at 1440 × 900.

1. In "Three rooms", select the Study's frame.
2. Scroll down to the end of its settings. The room is still in sight.
3. Press the cat, and drag it 40 pixels straight to the right. Or just click it, with a slip of one
   pixel.
4. On a phone, do steps 1 and 2 again from a fresh page, and tap the cat or the armchair, with no
   slip at all.

**Right answer.** At step 3 the cat slides along the floor, and keeps its y of 226, as it does at
1440 × 900. At step 4 the piece that she tapped is selected. Dragging and selecting are how README.md
says that a room is furnished.

**What it did.** The room jumped down the screen as she pressed, by 132 pixels on the phone.

- At step 3 on the phone, the cat went from (-110, 226) to (-20, -72). That's half the room's height
  up, and behind the big frame, so it's gone from the zoom. At 1366 × 650 it went to (-29, 104), on
  top of the sideboard. A one-pixel slip lifted it just as far. Undo puts it back, if she notices.
- At step 4, tapping the cat or the rug left the frame selected, and tapping the armchair selected
  the window. Size, Restyle and "Remove piece" are then the wrong piece's.

### For the owner to decide

- **Should "Remove room" ask, or be somewhere else?** It appears exactly where "Done" was. Two
  separate presses on that spot, 0.7 seconds apart, removed the Study with no question, by mouse and
  by touch. A true double click on "Done" is harmless, but one on "Remove room" removed both the
  Study and the Parlor. Undo brings a room back only until the page is reloaded.

### What I tried, and found nothing wrong with

- **The largest lap.** 1,200 twisted, reversed pictures of 3840 × 3840, in a private window. They
  took 25 minutes, and came as 27 sound ZIPs of 12.9 GB in all, each under the limit, with every
  number once and in order. Also Escape after a full-size part, finishing from the next picture,
  and saving from a hidden tab.
- **Motion blur.** The last picture of four twisted laps with random reversals, two of which go
  around twice. Each was within a level, on average, of my own blend of nearby sharp pictures, and
  far from a blend that was early, late or wider.
- **Houses with no reversed frame.** Twenty random ones, in this page and in one built from a42b50c,
  before the ticket. Their captions, a still of each and a numbered picture of each, three of them
  blurred, were the same byte for byte.
- **The ticket's cases 2 and 3.**
- **Editing.** Three runs of 110 random drags, clicks and keys. Undoing all, redoing all, a reload
  and a saved file each gave exactly the right design. Also a held Delete, Undo by keyboard once the
  focused control has gone, and the browser's own undo in Name after a change of room.
- **Blocked or full storage.** The page works, and says that changes couldn't be saved.
