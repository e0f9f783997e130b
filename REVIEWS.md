# Reviews

The owner has settled all eight questions below. 1, 5, 6 and 7 were mended, and 2, 3, 4 and 8 stand as limits, which README.md gives.

## 2027-01-08, at ce2a3e7

**No bug was found.**

### What was tried

- **Extreme designs,** with most sliders at one end or the other. Of 12,000 animals, at 100 moments each, none went into the ground or would leave the stage. None of 10,000 strips panicked, and two thirds of those had a follower.
- **The built page, in Chromium.** 250 more such designs, facing either way, had the count of drawings and the stride that the rules give. Nothing ran off a sheet, and nothing covered a chart's words. Four went to a PDF, with five or six pages as they should.
- **Saving and getting back:** Undo and Redo by key after a reload, all 1,000 kept designs, the browser's Back button, a first change to a linked herd, and a list of kept designs that was cut short. A full storage gives a notice, which isn't printed.
- **Links** that were empty, out of range or deeply nested, or had a full stop, a fragment or a tracking parameter on the end.
- **The controls:** every step from Walk to Gallop by key, letting go of the drum outside its picture, and a phone's screen in dark mode.

No other browser was tried, and nothing was put on paper.

### For the owner to decide

README.md allows each of these, so none counts as a bug. The one most likely to hurt is first.

1. **Holding an arrow key can push an earlier herd out for good.** Each repeat of the key counts as one of the 1,000 designs that are kept, though a whole drag counts as one. Make a giraffe with a neck of 77, and choose Bison. Choose Gallop, and hold Left on Stride to its end. Then choose Walk, Trot and Canter in turn, holding Right to the end after each. That's 1,090 repeats, or under a minute. After a reload, 1,000 presses of Undo never reach the giraffe, and nothing warned of it. Should a held key be one step?
2. **An advancing herd can slide over its ground.** Choose Walk on the page as it starts. At each slot the stag gains 3.8 mm but steps only 2.0 mm, so its planted hooves and the grass slide 1.8 mm forward. With a calf they slide 2.4 mm, which is more than the 1.4 mm that it steps. The page doesn't mention it. Should it, or suggest "Stays put"?
3. **A follower that takes two strides gets few drawings for each.** Add a follower, and choose Bound, "Stays put" and 8 slots. It has four drawings to a stride, and its right fore is down in none of them. Should the page suggest more slots?
4. **A long pair can print too small to make out.** Two bison at full size, with legs of 70, backs of 160 and necks of 140, on 16 slots and 120 mm, are as little as 2 mm high. The drum's panel gives that height, but not as a warning. Should it warn below some size?
5. **A damaged list of earlier designs is dropped without a word.** With its last five characters cut off, the page opens on the saved herd, with Undo disabled and no notice. The damaged text is set aside in the browser's storage, but the page can't reach it. This took editing the storage by hand.

## 2027-01-08, a second look, at 22147ee

**No bug was found.** The five questions above are still open.

### What was tried

All but the damaged links were tried in the built page, in Chromium. Nothing was put on paper.

- **The rules, measured from the SVG** of 210 extreme designs, of which 142 had a follower. At each Step, the bones had their lengths, and planted hooves were on their prints and where the stride puts them. On the strip, the animals were at least 0.56 mm apart and 0.6 mm inside their cells, and none hung below the earth's line. The panel's height and the charts' prints were right.
- **Changing earlier choices.** Over 720 random clicks, Undos and Redos, the page was compared 120 times with a fresh one opened from its save. No picture, control or sheet was ever out of date.
- **Step, and dragging the drum** by its near and far walls, for each spin, way of facing and way of traveling.
- **The size of the print.** PDFs on A4 and Letter, from a laptop's window and a phone's, had six pages and weren't scaled.
- **51,236 damaged links:** one link cut short at each place, with each character replaced, and with each run of up to eight left out. All were refused but 352, in which only a number had changed.
- **Coming back:** Back to a page that the browser had to load again, with the follower's sliders last used. None of their values went to the leader.
- **Undo at awkward times:** in the middle of a drag, while the follower's slider or sheet had the focus, with Caps Lock, and on a Russian keyboard.
- **Other settings:** high contrast, large and minimum font sizes, storage that's blocked, plain HTTP, and two minutes of play, in which memory stayed under 7 MB.

### For the owner to decide

6. **Scrolling on a phone can change the herd.** On an emulated touch screen 390 pixels wide, put a finger near the left end of the Legs slider, and swipe straight up. The page scrolls, but Legs also goes from 120 to 76, and that's saved. The same swipe on the slider from Walk to Gallop replaces all four footfalls and the stride, and on Slots it turns 12 into 9, so the next strip wouldn't fit a drum that's built. Undo takes it back, but its button has scrolled out of sight. A bare slider does the same in Chromium, so this isn't counted as a bug, but sliders fill much of a phone's screen here. Should a touch that turns into a scroll be ignored? Today, an interrupted drag is saved on purpose.
7. **A mistyped link can open a different herd without a word,** as README.md says. In a link to the design that the page starts with, change `IjoxMiwi` to `IjoxMywi`. It opens with 13 slots for 12, and no notice. Should a link have a checksum?
8. **A browser that's stopped can lose the last change,** as README.md says. Choose Ram, wait, choose Horse, and end Chromium with SIGTERM half a second later. It opened again on the ram. Two tries with SIGKILL, after 1 and 15 seconds, lost nothing. Is that small a loss acceptable?
