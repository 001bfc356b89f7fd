# Reviews

## 2027-01-08, at 6a4cea4

I drove the built page in headless Chromium, and found one bug.

### Bug: the page can save a house that it then refuses to open

**Input.** It needs a keyboard that composes text, such as a Japanese one, or a phone's that
underlines the word being typed. I sent the text by DevTools' `Input.imeSetComposition`, and tried
no real keyboard.

1. In "Three rooms", replace the Study's name with `Grandmother's `, and go on to compose
   `workroom`, which makes 22 characters.
2. With that word still being composed, tap the cat. Clicking it, closing the tab or reloading does
   the same. Accepting the word, Tab, or tapping a room or a button cuts the name to 20, as it should.
3. Press Save, and "Save the house".
4. Start from "An empty room", agree, and reload. Then open the file.

**Right answer.** The house opens as it was saved. README.md says that a name has up to 20
characters, and that "opening a saved house gives back exactly the design that was saved".

**What it did.** It kept all 22 characters, and said "Saved room-inside-itself.json." At step 4 it
said "That file isn't a house that this page can open. Nothing was changed." By then that file is
her only copy, and nothing tells her what's wrong with it. The house in a lap's ZIP is refused too.
The file opens once the name is shortened in a text editor.

### For the owner to decide

README.md names each of these, and each could hurt someone.

- **Should Save say that pictures "were saved", when it can't tell?** With downloads blocked, it
  said "Pictures 538 to 540 were saved.", and there was no file.
- **Should a lap that's finished later reuse its parts' names?** One from picture 540 came as
  room-inside-itself-part-01.zip, the name of the part that has the first pictures. If she lets the
  browser replace that file, they're lost.
- **Should a held arrow key use up Undo?** Each repeat is one of the 200 steps, and "Remove room"
  doesn't ask. I removed the Attic, and slid a clock left, right and left by three held keys, for
  300 repeats. Undo could no longer bring the Attic back.

### What I tried, and found nothing wrong with

- **Laps.** Twelve random loops of one to six rooms, with reversals, turns and twists, each as a ZIP
  and a GIF. None jumped, even from its last frame to its first. Each GIF matched its PNGs, and each
  caption matched my own sums.
- **Extremes.** Stills of 24 stacked frames or mirrors, a wall of frames, a lap of 1,080°, and one
  that shrinks 10^12 times. The slowest took 7 seconds at 1920.
- **Files.** 45 of them: cut short, doubled, deeply nested, with repeated or unknown fields, huge
  numbers, a reversed cat or mirror, or just past a limit. Only the good ones opened.
- **Keeping the work.** Two tabs, a frozen tab, the Back button, a killed browser, a damaged save,
  and another tab replacing the house while a lap was being saved.
- **Editing.** Undo of the switch, the rate and removed rooms, sliders pushed past a piece's limit,
  a drag that ends outside the room, and shortcuts while a dialog is open. Names with emoji, line
  breaks and control characters, odd text in "From picture", and Cancel followed by another save.
