# Reviews

## 2027-01-08, of 8f10791

Two bugs, both seen in the built site in Chromium. Places are in the chamber's millimeters, from its middle, with y running down.

### 1. A click on one ladder removes another that's 25 mm away

1. Choose Echo plate, with the show stopped. Its ladders are at (-24, 11) and (24, 11).
2. With Carry, drag the left ladder's middle row 20 mm straight up, and let go. The echo holds it, so it stays where it was.
3. With Trap, press at (-33, -13), above and a little to the left. That makes a third ladder. Pour six glass beads into it, and they all float.
4. With Carry, click the left ladder at (-24, 11), without moving the pointer.

**Right answer:** three ladders, and nothing falls. README.md says that a ladder stays until you remove it or put another on it, and that setting one down joins only those within 12 mm. These two are 25 mm apart throughout. Without step 2, all three do stay.

**What it did:** the third ladder went, without a word, and the count went from "62 floating + 0 fallen" to "59 floating + 3 fallen". Undo brings it back.

A tap removes it too. So does a click after 20 presses of the Up key in place of the drag, even with a reload before the click. With step 3 before step 2, the drag itself removes the third ladder, though the dragged one never leaves its place.

### 2. Delete or Replace can destroy a bench that wasn't asked about

1. Save Two banks as "one", Ring as "try 2" and Bowls as "three". Open the shelf in a second tab too.
2. In the first tab press Delete on "one", and leave the question open.
3. In the second, delete "one", and rename "try 2" to "one". There's no hurry.
4. In the first, answer Delete.

**Right answer:** the Ring bench stays, since the question was about Two banks. README.md says that a shelved bench is never lost unless you replace or delete it, and that both ask first. It also says that Save asks again if a different bench now has the name. If step 3 renames "one" to "old" in place of deleting it, the Ring bench does stay.

**What it did:** it said "Deleted “one”.", and only "three" was left. The Ring bench is gone for good. Saving as "one" in step 2 and answering Replace overwrites the Ring bench likewise, with no second question.

### For the owner to decide

README.md names the first four, and each was tried.

- **Two tabs at once can lose a bench.** When a script renamed two benches to one name from two tabs, up to 20 ms apart, both tabs said "Renamed" and one bench was gone. At 100 ms the second was refused. A hand could hardly do this.
- **A crash loses the latest change, without a word.** With the browser killed a second after Bowls was chosen, the next visit opened on the bench from before.
- **A reflector that's lifted quickly goes through its beads.** Six of six fell to the tray, and none did when it was lifted slowly.
- **The keys can leave two ladders 2 mm apart,** unjoined.
- **So can a tool's key in the middle of a drag.** Drag one ladder onto another, press C, and let go. README.md doesn't name this case.
- **Escape from the Layout menu leaves the letter keys with the menu.** R then reopens it at Ring, and doesn't choose Reflector.

### What else was tried, and held

- **The shelf:** odd names (30 family emoji, ß and SS, quotes, slashes, `__proto__`), double clicks, a held Enter, Escape at each depth, four window sizes from 320 by 640, full storage, and a browser killed just after renaming, saving and deleting. A name that's only a zero-width space is accepted, and shows as blank.
- **The page:** about 420 random drags, keys, errands, Undos and saves. The counts added up, timings were whole steps, and benches came back byte for byte. Also the help and the right button in the middle of a pour.
- **The motion:** 200 random benches of 14 strokes each, run natively, with plates dragged over each other. No bead left the chamber, every bench could be kept, and all 1,199 rings held a bead for 30 seconds.
- **The fullest bench** (72 speakers, 3 reflectors, 5 ladders, 400 beads) ran at 16 frames a second with the GPU's drawing off, where the first screen ran at 59.

Not tried: a real GPU, phone or screen reader, and any browser but Chromium.
