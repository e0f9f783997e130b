# A Herd on a Drum

A zoetrope is a slotted drum that makes a strip of drawings seem to move. This page draws a running herd for one, and prints the parts to build it. You shape an animal, time its feet and fit it to a drum. You may add a follower, which runs behind that leader.

The page has only been tried in Chromium, with an emulated touch screen. Its sheets have been measured on screen, but nobody has built a drum from them yet.

## From a first visit to printed sheets

The page is written in Stet, whose pages are experimental, and it needs Node 22.15 or later. Run this in the project's folder, and open http://127.0.0.1:8080.

    stet run --watch

A first visit shows a galloping stag. These steps make it a trotting horse with a foal.

1. Press **Horse**. The sliders below it change its build.
2. Press **Trot**. The page says "A trot, with all four feet in the air 16% of the time." Each of the four footfalls can be dragged too.
3. Press **Add a follower**. The page says "The follower takes two strides of 90 cm for each of the leader's."
4. Press **Clockwise**. The page says "13 drawings for 12 slots. With one more, the herd gains a place at each clockwise turn."
5. Press **See the sheets**, and then **Print 6 sheets**. Use A4 or Letter, on its side, at actual size, with thin card for the wall and the base.

The sheets have the strip, the drum's wall and base, the instructions, and a footprint chart for each animal. Your design is saved in the browser, Undo takes back each change, and Copy link shares the herd.

## The rules that are proved

These always hold, for every design that the page accepts and at each of a stride's 10,000 moments. The proofs are about the numbers behind the pictures. **It's only tested that the screen and the sheets show those numbers,** which includes scaling a follower and mirroring a herd that faces left. No proof rules out a crash.

### The animals

- **Bones keep their lengths.** The back and each leg's four bones are as long as the sliders say, to within rounding, and stay joined. So do the lines that the lower legs are drawn around. (`leg_in_cm`, `back_keeps_its_length`, `Body.new` and `Body.segments`)
- **Each animal has four legs and hooves, a trunk, a neck and a head.** The legs on the side that we see have the coat's color, and the others are darker and behind. All the animals on a strip show the side that was chosen. It's only tested that horns, ears, tails and markings are drawn. (`figure.draw` and `Strip`)
- **Setting one animal's gait leaves the other's alone,** and only the leader's gait sets the herd's stride. It's only tested that changing a build leaves the other alone. (`Design.set_gait`)

### The stride

- **Planted feet move with the ground,** which is the same for leader and follower, even as the loop starts over. It's only tested that the grass, stones and footprints keep pace. (`leg_in_cm`, `feet_never_skid` and `planted_feet_keep_together`)
- **Feet don't sink or drag.** At full size, a swinging foot is at least 2 cm up, apart from the first and last tenth of its swing. (`leg_in_cm`)
- **A stride beyond the legs' reach is shortened, and marked as shortened.** A planted foot may sweep three quarters of its leg's length. The stride becomes the longest whole number of centimeters that the leader can do in one stride and any follower in two. The follower's legs are named only if the leader could have gone further, and it takes two strides only if one is beyond it. (`Run`, `Runners.new` and `shortening_is_reported`)
- **A gait that's called a walk always has a foot on the ground.** The rest of the naming is only tested. (`name_of`)

### The strip and the drum

- **A herd that stays put has as many drawings as slots, and one that advances has one more or fewer.** At each slot, an animal is replaced by its next drawing, in the same place or a little further the way that it faces. This assumes that a clockwise spin moves the far wall to the viewer's right. (`Drum.drawings` and `herd_runs_forward`)
- **The drawings run forward,** in even steps, and the last leads into the first. That goes for the follower and for the distant copy of the leader too. (`Strip` and `both_animals_run_forward`)
- **The animals in a drawing stay inside their cell, and at least 0.5 mm apart.** This is proved of boxes round them. It's only tested that the boxes cover them, and that nothing hangs below an animal's ground. (`Layout.new`, `cell_for` and `Strip`)
- **They shrink only so far to make room.** The near ones keep four fifths of the size at which their boxes would fill the cell, nose to tail, and the distant one keeps a fifth of the leader's size. It's only tested that the boxes fit snugly. (`Layout.new` and `Strip`)
- **The parts fit.** The wall goes once round the drum, and the strip and the base's edge are 1 to 2 mm shorter. Their pieces add up, and fit A4 and Letter without overlapping. Neither a tab nor the strip covers a slot. (`Measures.new` and pieces.stet)
- **A herd that's turned round fits a drum that's already built.** (`turning_keeps_the_drum`)

### Saves and links

- **A copied link's herd reads back as the same design, and one wrong byte in it never gives another.** (`code_reads_back` and `mistyped_code_never_misleads`)
- **The list of earlier designs drops none until it has 1,000,** and then only its first. It's only tested that this is the oldest. (`Past.keep`)

Two things are checked as the page runs, so that the proofs apply. Each number from a slider, a save or a link has to be in its range, and a strip's boxes have to be within 10 m each way.

## The rules that are only tested

### The animals

- A follower starts as the leader's hornless calf, and then has its own build, footfalls and time on the ground. Its Size, from 50 to 100%, scales that build, and so its reach. The Stride slider is the herd's.
- The flesh keeps its shape and has no gaps, though the neck's skin and the muscle at the top of each leg may stretch. Nothing dips into the ground.
- The bounce follows the footfalls, and no joint jumps as a foot lands or lifts.
- The gaits' names come in order from a walk to a gallop. A walk also needs each foot down for half of the stride.
- The stage keeps both animals whole and apart, with their hooves on their prints. The previews show the strip's drawings, in their order and spacing.

### The way that the herd faces

- The whole herd faces left or right, on paper as on screen. Facing left mirrors each scene, and makes the left legs the near ones. Words, numbers, the charts' tracks and bars, and the species buttons are never mirrored.
- Turning the herd moves no other control, and changes nothing on the sheets for the wall and the base.
- An advancing herd that faces right has one more drawing than slots for a clockwise spin, and one fewer for a counterclockwise one. Facing left, it's the other way round. The order of the drawings along the strip depends only on the spin.

### The sheets

- Each animal stands on its own ground's line, and keeps one size and place round the strip. To make room, the horizon rises first, then the distant animal shrinks, and only then do the near ones. No species shrinks when it's alone in the starting drum.
- The drum's panel gives the height of the leader's tallest drawing, to the nearest millimeter.
- A chart has the prints that its animal leaves, and its bars agree with its little animals, which shrink if a head would leave the paper.
- A follower's chart is a sixth sheet, with the leader's scale, so its bars come twice if it takes two strides. A follower never changes the drum's sheets, or the count and order of the drawings.
- What has to be cut out or told apart shows in print. Each slot shows against the wall, dark or not. Each species has its own coat, which is paler in the distance, and each foot has its own color on the chart.

### Undo and the controls

- A click, a tap, a sideways drag or a press of a key is one step to undo. So is a held key, which is saved at each repeat but adds just one earlier design. It begins a new step after Undo, a click or a move of the focus.
- Scrolling never changes the design. If a touch on a slider becomes a swipe, everything goes back. A touch that's interrupted is saved only if it had dragged more than 15 pixels sideways.
- The follower and the way that the herd faces are saved, shared and undone with the rest. Choosing "Leader" or "Follower" isn't, and the page opens on the leader. Nor are Slow, Step, Bones and the choices for printing.
- The keyboard's focus stays in sight. "See the sheets" takes it along, so that the next Tab reaches Print.

### Saves and links

- Each tab keeps its own design, and the latest change is the one that's saved. The design that it replaces joins the earlier designs, which Undo goes back through once the page is opened again.
- A linked herd doesn't replace your own until you change something.
- A damaged save gets a notice, one for the herd and one for the earlier designs, and the page uses whichever is sound. The notices aren't printed, and stop once a change is saved.
- A link is refused, with a notice, if its herd is cut short or has a character added, changed or left out, unless it still gives the same design.
- Old saves and links still open. One with no follower opens without one, and one with no way of facing faces right.

## Limits

- The ground may drift when the herd advances, and planted hooves drift with it. In the starting drum, a stag's goes 1.8 mm forward at each slot in a walk, and 1.5 mm back in a gallop.
- A follower that takes two strides has half as many drawings for each. On 8 slots a foot may be down in none of them, and the page gives no warning.
- A long pair may print only a few millimeters high, on a narrow drum with many slots. The panel gives that height, but no warning.
- A body may glide where a walk's rise and a trot's dip cancel, as they do if the feet take even turns and are down for 54% of the time.
- A real drum is dimmer than the previews, and its slots make the animals look narrower. A 160 mm drum shows about 80% of their width from 5 cm away, and 60% from 30 cm. The strip keeps true proportions, and the instructions say to look from about 5 cm.
- A save or a link from before there were checksums can't be checked, so one wrong character in it may open another herd.
- There's no list of named herds, so going back takes an Undo for each design since. A browser that's killed can lose its last minute of saves.

## Working on it

    stet prove
    stet test --scripts # needs Chromium
    stet release        # writes site/dist, to be served at the top of a site

The code is in site/src, with each file's tests beside it.

- app.stet has the page and its design, and player.stet has the clock. history.stet, saves.stet and links.stet undo, save and share the design.
- rules/ has the gaits, the skeleton and the drum, with their claims. There, gesture.stet says when a change becomes a step to undo, and formats.stet says how saves and links are written.
- art/ puts flesh on the skeleton and fits the animals into their cells. views/ has what's on screen, and sheets/ has what's printed.

The tests of the sheets trace their SVG. spun_strip.tests cuts out and spins the strips of 44 designs, and built_drum.tests fits four drums together. old_formats.tests has digests of the sheets for old saves and links, so a sheet that's changed on purpose needs a new digest. test/printed_colors.mjs reads the printed colors in Chromium, and counts a PDF's pages. No test looks at the colors of the stage or the controls.

The page uses Stet's look, icons, tabs, toasts, shortcuts and extra/undo. It leaves out extra/zoomable, because the sheets on screen are the ones that are printed, and have to keep their true size. It leaves out widgets/range_slider, because a foot's time on the ground can wrap round the end of the stride, and a range can't.
