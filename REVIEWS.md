# Reviews

## 2027-01-08, of 8f10791

Two bugs, both seen in the built site in Chromium. Places are in the chamber's millimeters, from its middle, with y running down.

### 1. A click on one ladder removes another that's 25 mm away

1. Choose Echo plate, with the show stopped. Its ladders are at (-24, 11) and (24, 11).
2. With Carry, drag the left ladder's middle row 20 mm straight up, and let go. The echo holds it, so it stays where it was.
3. With Trap, press at (-33, -13), above and a little to the left. That makes a third ladder. Pour six glass beads into it, and they all float.
4. With Carry, click the left ladder at (-24, 11), without moving the pointer.

**Right answer:** three ladders, and nothing falls. README.md says that a ladder stays until you remove it or put another on it, and that setting one down joins only those within 12 mm. These two are 25 mm apart throughout. Without step 2, all three do stay.

**What it did:** the third ladder went, without a word, and the count went from "62 floating + 0 fallen" to "59 floating + 3 fallen". Undo brings it back.

A tap removes it too. So does a click after 20 presses of the Up key in place of the drag, even with a reload before the click. With step 3 before step 2, the drag itself removes the third ladder, though the dragged one never leaves its place.

### 2. Delete or Replace can destroy a bench that wasn't asked about

1. Save Two banks as "one", Ring as "try 2" and Bowls as "three". Open the shelf in a second tab too.
2. In the first tab press Delete on "one", and leave the question open.
3. In the second, delete "one", and rename "try 2" to "one". There's no hurry.
4. In the first, answer Delete.

**Right answer:** the Ring bench stays, since the question was about Two banks. README.md says that a shelved bench is never lost unless you replace or delete it, and that both ask first. It also says that Save asks again if a different bench now has the name. If step 3 renames "one" to "old" in place of deleting it, the Ring bench does stay.

**What it did:** it said "Deleted “one”.", and only "three" was left. The Ring bench is gone for good. Saving as "one" in step 2 and answering Replace overwrites the Ring bench likewise, with no second question.

### For the owner to decide

README.md names the first four, and each was tried.

- **Two tabs at once can lose a bench.** When a script renamed two benches to one name from two tabs, up to 20 ms apart, both tabs said "Renamed" and one bench was gone. At 100 ms the second was refused. A hand could hardly do this.
- **A crash loses the latest change, without a word.** With the browser killed a second after Bowls was chosen, the next visit opened on the bench from before.
- **A reflector that's lifted quickly goes through its beads.** Six of six fell to the tray, and none did when it was lifted slowly.
- **The keys can leave two ladders 2 mm apart,** unjoined.
- **So can a tool's key in the middle of a drag.** Drag one ladder onto another, press C, and let go. README.md doesn't name this case.
- **Escape from the Layout menu leaves the letter keys with the menu.** R then reopens it at Ring, and doesn't choose Reflector.

### What else was tried, and held

- **The shelf:** odd names (30 family emoji, ß and SS, quotes, slashes, `__proto__`), double clicks, a held Enter, Escape at each depth, four window sizes from 320 by 640, full storage, and a browser killed just after renaming, saving and deleting. A name that's only a zero-width space is accepted, and shows as blank.
- **The page:** about 420 random drags, keys, errands, Undos and saves. The counts added up, timings were whole steps, and benches came back byte for byte. Also the help and the right button in the middle of a pour.
- **The motion:** 200 random benches of 14 strokes each, run natively, with plates dragged over each other. No bead left the chamber, every bench could be kept, and all 1,199 rings held a bead for 30 seconds.
- **The fullest bench** (72 speakers, 3 reflectors, 5 ladders, 400 beads) ran at 16 frames a second with the GPU's drawing off, where the first screen ran at 59.

Not tried: a real GPU, phone or screen reader, and any browser but Chromium.

## 2027-01-08, of 87eab5e

This one looked where the first didn't, mostly at the count in silence, the errands, touch and long runs. It found one bug, seen in the built site in Chromium, and numbered on from those above. The code hasn't changed, so bugs 1 and 2 stand.

### 3. Beads that are jammed between three reflectors count as floating, with no sound at all

1. Choose Empty bench, which has no speakers.
2. With Reflector, draw three plates in this order: (4, 18) to (2, -20), then (0, -24) to (0, 20), then (20, 16) to (-8, -18). That's two close uprights, with a slanting one across both.
3. With Pour foam, hold at (1, -12), between the uprights, for a second and a half. Wait ten seconds.

**Right answer:** "0 floating + 31 fallen". README.md says that a bead floats only while the sound holds it up or it's on its way down, and that one that's wedged between plates has fallen, however steep they are. Only the plates can be holding these.

**What it did:** "31 floating + 0 fallen = 31 poured", and the same a minute later and after a reload. The beads hang at about (1.4, -9.6), all within a millimeter of each other, so they look like one or two. The total is right.

One click gives "1 floating + 0 fallen". Pouring for 22 seconds put 349 in that spot, all floating, and slowed the page to 5 frames a second. It happened with glass too, at three window sizes, and wherever the jar was from x = 0.5 to 2. With the uprights drawn in the other order, all 31 count as fallen.

It's rare. Of over 20,000 random benches with crossed plates and no speakers, run natively, about ten had beads that stayed put and counted as floating, steadily or by flickers. All of those had three plates.

### For the owner to decide

- **A reflector can drop its beads well under README.md's "about 45 mm a second".** Lifting six glass beads at 40 lost them all in two tries of three. With the page slowed to 30 frames a second, so did 35 in two of three, and at 16 frames, 25 in one of three. On an emulated phone with uneven frames, raising the plate at 20 lost "The lift" in two tries of seven. One stall of 150 ms in that drag dropped 8 or 9 of its 28 beads.
- **Holding P down empties Undo of real work.** Each repeat starts or stops the show, and each start is a change. After 110 repeats, which is about four seconds, all 50 steps were those, and the bench from two changes earlier was out of reach.
- **Remove on a stray bead takes the ladder, if there's only one.** On Ring, pour foam at (20, -5), and press a bead that settles 19 mm from the middle. The ladder goes. No bead falls, so nothing shows that it has gone.
- **Squeezed beads merge.** A plate that's lowered slowly into a V of 30 beads presses them into the room of one. They still count as 30.

### What else was tried, and held

- **Rings:** a bead was poured by the jar into each of 10,672 rings on 500 random benches, natively, and every one was still there five seconds later.
- **Plates:** in 1,200 narrow Vs under up to 200 beads, with and without sound, none went through a plate that was standing still.
- **Ladders:** on 1,500 benches with reflectors, carrying one moved another by over 3 mm just twice, and by 4 at most.
- **Long runs:** no errand lost a bead in ten idle minutes. The show ran for 15 minutes on each layout natively, and for six in the page, where the JavaScript heap didn't grow.
- **Touch:** all five errands were delivered on an emulated phone. The help, opened under a pouring finger, didn't leave the jar running. At 11 window sizes, five of them a phone on its side, the chamber kept its size between the show, Carry and three errands.
- **Keys:** none reached the chamber from the help, the shelf or a question. A Cyrillic Ctrl+Z, a shifted digit and a name typed by an input method all worked.
- **Storage:** a reload straight after Delete, a frozen second tab, the browser's Back button and a restart all left the right shelf. With storage refused, the page said so.

Not tried: a real GPU, phone or screen reader, and any browser but Chromium.
