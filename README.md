# A Herd on a Drum

A zoetrope is a slotted drum that makes a strip of drawings seem to move. This page draws a running herd for one, and prints the parts to build it.

1. **Build an animal.** Start from one of six species, and set its legs, back, neck, bulk, hump and horns. Add a follower, if you like, with a build and a size of its own.
2. **Time its feet.** Slide from a walk to a gallop, or drag each of the four footfalls. Slow, Step and Bones show how it moves.
3. **Fit it to a drum.** Say which way the herd faces, and whether it stays put or advances, and the page chooses the count and order of the drawings.
4. **Print it and spin it.** Five sheets of A4 or Letter have the strip, the drum, the instructions and a footprint chart. A sixth has the follower's chart.

Your design is saved in the browser, and each change can be undone. With several tabs open, each keeps its own design, and the latest change is the one that's saved. Copy link shares a herd, and opening such a link doesn't replace your own until you change something. The last 1,000 designs that saves have replaced, from any tab, are kept too. Once the page is opened again, Undo goes back through them, from the latest.

It's written in Stet, whose pages are experimental. It has only been tried in Chromium, and its touch screen was emulated. The sheets have been measured on screen and printed to a PDF, but nobody has built a drum from them yet.

    stet run --watch    # serves it, with Node 22.15 or later
    stet test --scripts # the script in test/ needs Chromium, as some of the tests do
    stet prove
    stet release        # writes it to site/dist, to be served at the top of a site

## Rules and limits

- **A design may have one follower,** which runs behind the leader. It starts as a hornless calf of the leader's, and then has its own build, footfalls and time on the ground. Its Size, from 50 to 100%, scales all that its other sliders say, and so its reach. Changing one animal leaves the other's settings alone.
- **Leader and follower run on one ground.** Every planted foot of both moves with it, and neither strides beyond its reach. The Stride slider is the herd's, and only the leader's gaits move it. That stride is shortened to the longest whole number of centimeters that the leader can do in one stride and the follower in two. The page names the legs that allow the fewest, and the leader's in a tie. The follower then takes one stride if it can, and otherwise two of half the length.
- **A follower that takes two strides has half as many drawings for each.** On 8 slots that may be four, and a foot may be down in none of them. The page gives no warning.
- **No two animals in a drawing touch.** At least 0.5 mm of paper lies between any two. All are whole and inside their cell, each on its own ground's line, and each keeps one size and place round the strip. To make room, the horizon rises, and then the distant animal shrinks, to no less than a fifth of the leader's size. Only then do the near ones shrink, to no less than four fifths of the size at which they'd fill the cell, nose to tail.
- **The drum's panel gives the height of the leader's tallest drawing,** from its lowest point to its highest, to the nearest millimeter.
- **A long pair may print only a few millimeters high,** on a narrow drum with many slots. The panel gives that height, but no warning.
- **A follower adds a sixth sheet,** with its tracks to the leader's scale. Its bars span the leader's stride, so they come twice if it takes two. It never changes the drum's sheets, or the count and order of the drawings. A design without one prints as it did before there were followers.
- **Choosing "Leader" or "Follower" isn't part of the design.** It isn't saved, shared or undone, and the page opens on the leader.
- **The whole herd faces left or right,** on paper as on screen. Facing left turns the scene round on the stage, in the previews and in each drawing: a follower is on its leader's right, and the distant animal is on the right of its cell. The left legs are then the near ones, and the right legs the darker ones behind. Words and numbers are never mirrored.
- **Turning the herd moves no other control,** and changes nothing on the sheets for the wall and the base, so the new strip fits a drum that's already built. On the charts, the little animals turn, and shrink a little if the first one's head would leave the paper, but the tracks and bars still read from left to right, as the footfall sliders do. The species buttons always face right.
- **The way that the herd faces is part of the design.** It's saved, shared and undone with the rest. A save or a link from before there was a choice faces right, and a herd that faces right prints as it did then.
- **What has to be cut out or told apart shows in print.** Each slot shows against the wall, dark or not. Each species has its own coat, with darker far legs, and is paler in the distance. On the chart, each foot's prints and bar have a color of their own.
- **"See the sheets" takes the keyboard along,** so that the next Tab reaches Print.
- **The strip keeps true proportions.** Moving slots squeeze the picture sideways: by the geometry, a 160 mm drum shows about 80% of the width from 5 cm away, and 60% from 30 cm. The drawings aren't widened for that, and the instructions say to look from about 5 cm.
- **The ground may drift when the herd advances,** so long as planted hooves move with it. In the drum that the page starts with, a stag's ground goes 1.8 mm forward at each slot in a walk, and 1.5 mm back in a gallop.
- **An advancing herd goes the way that it faces.** Facing right, it has one more drawing than slots for a clockwise spin, and one fewer for a counterclockwise one. Facing left, it's the other way round. So turning such a herd changes its count of drawings by two, and with that their size. Which way they're numbered along the strip depends only on the spin.
- **A leg's reach is three quarters of its length.** That's how far a planted foot may sweep, which all but straightens the leg if the body is at the top of its bounce.
- **A body may glide** where the walk's rise and the trot's dip cancel. They do if each pair of feet takes even turns and is down for 54% of the time, as at one step between Walk and Trot.
- **Flesh that spans a joint may stretch.** That's the muscle at the top of each leg, and the neck's skin.
- **Scrolling never changes the design.** A slider jumps to a finger that lands on it, but if the touch becomes a swipe, every control and picture goes back, and the save, Undo and Redo are untouched. A tap or a sideways drag is one step. A touch that's interrupted is saved if it had dragged sideways, by more than 15 pixels, and otherwise changes nothing.
- **A key that's held is one step to undo,** and adds one earlier design, as a drag does. What it shows is saved at each repeat, so it outlasts a reload. Separate presses are a step each, and a key that's still down begins a new step after Undo, a click or a move of the focus.
- **A damaged save gets a notice,** one for the herd and one for the earlier designs, and the page uses whichever is sound. The notices aren't printed, and don't come back once a change has been saved. Each save has a checksum, so one wrong digit counts as damage too. A save from before there were checksums can't be checked for that, until the next change replaces it.
- **A damaged link is refused, with a notice,** if its herd is cut short, or has a character changed, added or left out, unless it still gives the very same design. Links that were copied before there were checksums, whose herds have no dots, open as they always did. Those can't be checked, so one wrong letter in one may open another herd.
- **Undo is the way back to an earlier herd.** It takes a press for each design since, and there's no list of named herds. A browser that's killed can lose its last minute of saves.

## What's proved

These rules are proved for every design that the page accepts, for leader and follower alike, at each of a stride's 10,000 moments.

The proofs are about the numbers behind the pictures: where the joints are, which drawing comes next, and how large each part is. **It's only tested that the screen and the sheets show those numbers.** That includes the shape of the flesh, scaling a follower to its Size, and mirroring a herd that faces left. No proof rules out a crash.

- **Bones keep their lengths.** The back and the four bones of each leg have the lengths that the sliders ask for, to within rounding, and the legs stay joined to the back. The lines that the lower legs are drawn around keep their lengths too, and stay joined. (`leg_in_cm`, `back_keeps_its_length`, `Body.new` and `Body.segments`)
- **Planted feet move with the ground.** A foot that's down stays where it landed, and goes back at the ground's speed, even as the loop starts over. That speed is the same for leader and follower. It's only tested that the grass, the stones and the footprints keep pace. (`leg_in_cm`, `feet_never_skid` and `planted_feet_keep_together`)
- **Feet don't sink or drag.** No foot goes below the ground. A swinging foot is at least 2 cm above it at full size, apart from the first and last tenth of its swing. (`leg_in_cm`)
- **Each animal has four legs and hooves, a trunk, a neck and a head.** The legs on the side that we see have the coat's color, and the other two are darker and behind. Every animal on a strip shows the same side, which is the one that was chosen. It's only tested that horns, ears, tails and markings are drawn. (`figure.draw` and `Strip`)
- **A stationary herd has as many drawings as slots, and a traveling one has one more or one fewer.** From one slot to the next, each animal is replaced by the next drawing of its stride. That's in the same place if the herd stays put, and a little further the way it faces if it advances. The proof assumes that a clockwise spin moves the far wall to the viewer's right. (`Drum.drawings` and `herd_runs_forward`)
- **The drawings run forward.** Each is an even step later in the stride than the one before, and the last leads into the first. That goes for the distant animal too, and the follower is drawn at the same moments as the leader. (`Strip` and `both_animals_run_forward`)
- **The animals in a drawing keep apart, and stay inside their cell.** This is proved of boxes round the animals, with at least 0.55 mm between one animal's and another's. It's only tested that the boxes cover the animals, and that nothing hangs below an animal's ground. (`Layout.new`, `cell_for` and `Strip`)
- **The animals shrink only so far to make room.** The near ones keep four fifths of the size at which their boxes would fill the cell, nose to tail, and the distant one keeps a fifth of the leader's size. It's only tested that the boxes fit snugly, and that each species keeps its full size when it's alone in the drum that the page starts with. (`Layout.new` and `Strip`)
- **A stride beyond the legs' reach is shortened,** and marked as shortened. It becomes the longest whole number of centimeters that the leader can do in one stride and any follower in two. Any other stride is left alone. The follower's legs are given as the reason only if the leader could have gone further, and the follower takes two strides only if one is beyond its reach. (`Run`, `Runners.new` and `shortening_is_reported`)
- **Setting one animal's gait leaves the other's settings alone,** and only the leader's gait sets the herd's stride. It's only tested that changing a build leaves the other animal alone. (`Design.set_gait`)
- **The parts' sizes fit.** The wall goes once round the drum, and the strip and the edge of the base are each 1 to 2 mm shorter. The pieces add up to the whole wall and strip, fit on their sheets and don't overlap. Neither a tab nor the strip covers a slot, and a sheet fits both A4 and Letter. (`Measures.new` and pieces.stet)
- **A turned herd fits the same drum.** Turning it changes none of the wall's or the base's sizes, and the new strip fits the old wall. (`turning_keeps_the_drum`)
- **A gait that's called a walk always has a foot on the ground.** The rest of the naming is only tested. (`name_of`)
- **A copied link's herd reads back as the same design, and one wrong character never gives another.** That's for any one of its bytes, replaced by any other. It's only tested that a herd is refused if it's cut short, or has a character added or left out, and that the page reads the address and gives its notice. (`code_reads_back` and `mistyped_code_never_misleads`)
- **The list of earlier designs drops none until it has 1,000,** and then only the first in the list. It's only tested that the list stays in order of age, that each save adds to it, and that Undo reads it. (`Past.keep`)

## What's only tested

- **The flesh,** on generated builds and gaits. The neck and the tail keep their lengths, and the trunk, head, horns, lower legs and hooves keep their shapes. There's no gap from the head to a hoof, and nothing dips into the ground, since a tail is at most nine tenths as long as the legs. (body.tests and figure.tests)
- **The printed strip,** on 44 designs, of which twelve have a follower and nine face left. A test traces its SVG, cuts it out, and follows the herd from slot to slot. Every animal is whole and runs forward. Their planted hooves stand on their own ground's line and go back at its speed, as the grass does, nothing crosses the edge of a cell, any two are at least 0.5 mm apart, and the leader is as tall as the drum's panel says. (spun_strip.tests)
- **The gap between the animals' curves,** on generated designs and on extreme builds. (strip.tests)
- **The printed drum,** at four sizes. Measured along the lines to cut, the wall, base and strip fit together, with evenly spaced slots. (built_drum.tests)
- **The printed colors,** in the drum that the page starts with. A script has Chromium draw the sheets with their print styles, and reads the pixels: the slots, the lines to cut and fold, the words, each species' inks, the ground and the chart's feet, a ram's inks behind a stag, and a stag's when it faces left. It also counts five pages in a PDF, or six with a follower, on A4 and on Letter. (test/printed_colors.mjs)
- **Each chart** has the prints that its animal leaves, and its bars agree with its drawings. The two have one scale.
- **The stage** keeps both animals whole and apart, on generated designs, with their hooves on their prints.
- **A herd that's turned** has every animal facing one way, on the stage, in both previews, on the strip and on the charts. The sheets for the wall and the base are the same, to the last word, for each spin and each way of traveling.
- **A save or a link from before the herd could turn** faces right. For a bison with a calf on 10 slots, digests of the six sheets match that page's. (old_formats.tests)
- **A save or a link from before there were followers** opens without one, and Undo reaches what was kept then. For a bison on 10 slots, digests of the five sheets match that page's, so a sheet that's changed on purpose needs a new digest. (old_formats.tests)
- **The previews** have the right drawings, order and spacing, with the hooves on the ground.
- The bounce follows the footfalls, and no joint jumps as a foot lands or lifts.
- The names of the gaits, which come in order from a walk to a gallop. A walk also needs each foot down for half of the stride.
- **A swipe changes nothing,** from each slider, on an emulated phone. Two of them are also tried with swipes that go down or diagonally, wobble, veer or are interrupted. (swipes.tests)
- **A held key is one step,** for the arrows, Page Up, Page Down, Home and End, on each slider. (held_key.tests)
- **A damaged save** gives the herd that was put in it, or a notice. That's tried on generated designs, at every place in the text. (formats.tests and saves.tests)
- The controls, saving, undoing and links. A sideways drag is saved however it ends, no mix of tabs, links and reloads loses a design, and the keyboard's focus stays in sight, even when a button scrolls the page.

A tracing doesn't see the style sheets, so for the design that the page starts with, some of its parts are compared with what Chromium lays out for printing. No test looks at the colors of the stage or the controls.

The previews show one still picture for each slot. A real drum is dimmer, and makes the animals look narrower.

## What's checked as it runs

Each number from a slider, a save or a link is checked against its range, so no design gets in that the proofs don't cover.

The proof that the animals are kept apart needs their boxes to be of a sensible size, up to 10 m each way, and that's checked whenever a strip is made.

## The code

In site/src, rules/ has the gaits, the shared stride, the skeleton, the drum, what's saved and the checksums, with their claims. art/ puts flesh on the skeleton and fits the animals into their cells, views/ has the panels, and sheets/ has what's printed. app.stet holds the design, player.stet the clock, and history.stet the steps to undo. test/ has the script that reads the printed colors, since a page test can only read a canvas's.

It uses Stet's look, icons, tabs, toasts, shortcuts and extra/undo. It leaves out two parts that might seem to fit:

- extra/zoomable, because the sheets on screen are the same elements that are printed, and have to keep their true size there.
- widgets/range_slider, because a foot's time on the ground can wrap round the end of the stride, and a range can't.
