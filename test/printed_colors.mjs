#!/usr/bin/env node
// Checks the colors on the printed sheets, which a page test can't see.
import { equal, ok } from "node:assert/strict"
import { after, test } from "node:test"
import { openBrowser } from "./support/chromium.mjs"
import { distance, isDark, isGold, isWhite, timesPaler } from "./support/colors.mjs"
import { openPage } from "./support/printer.mjs"

const browser = await openBrowser()
after(() => browser.close())

const sheets = ["strip", "wall", "more_wall", "base", "footprints"]

// The marks that have all of these classes, of which there has to be one at least.
function find(marks, ...classes) {
  const found = marks.filter(mark => classes.every(name => mark.classes.includes(name)))
  ok(found.length > 0, `nothing has the classes ${classes}`)
  return found
}

const shareOf = (items, isCounted) => items.filter(isCounted).length / items.length

// The share of a line that's darker than what's beside it, on one side at least.
const inked = (line, contrast) =>
  shareOf(line.samples, ([on, ...sides]) => sides.some(side => timesPaler(side, on) >= contrast))

function checkLinesAndWords(marks) {
  for (const line of find(marks, "cut")) {
    const isBroken = line.classes.includes("fold") || line.classes.includes("seam")
    ok(inked(line, 2.5) >= (isBroken ? 0.1 : 0.95), `the line ${line.classes} doesn't show`)
  }
  for (const { text, ink, paper } of marks.filter(mark => mark.text)) {
    ok(timesPaler(paper, ink) >= 4.5, `"${text}" can't be read`)
  }
}

async function printWall(page) {
  return [...(await page.print("wall")), ...(await page.print("more_wall"))]
}

for (const scheme of ["light", "dark"]) {
  test(`each line to cut and each word shows, from a ${scheme} screen`, async () => {
    const page = await openPage(browser, scheme)
    for (const sheet of sheets) {
      const marks = await page.print(sheet)
      checkLinesAndWords(marks)
      if (sheet === "base") ok(inked(find(marks, "trim")[0], 1.8) >= 0.95, "the arrow doesn't show")
    }
  })

  test(`each slot shows against the wall, dark or not, from a ${scheme} screen`, async () => {
    const page = await openPage(browser, scheme)
    const dark = await printWall(page)
    equal(find(dark, "hole").length, 12)
    ok(find(dark, "wall").every(wall => isDark(wall.color)), "the wall isn't dark")
    for (const { color, samples } of find(dark, "hole")) {
      ok(isWhite(color), `a slot in the dark wall is ${color}`)
      ok(samples.every(([, ...sides]) => sides.some(isDark)), "the wall isn't dark round a slot")
    }

    await page.click("Print the wall dark")
    const plain = await printWall(page)
    checkLinesAndWords(plain)
    equal(find(plain, "hole").length, 12)
    for (const { color, samples } of find(plain, "hole")) {
      const outlined = shareOf(samples, ([on, ...sides]) => isDark(on) && sides.every(isWhite))
      ok(isWhite(color) && outlined >= 0.95, "a slot hasn't a dark outline on white")
    }
    for (const line of [...find(plain, "fold"), ...find(plain, "seam")]) {
      ok(inked(line, 2.5) <= 0.8, `the line ${line.classes} looks like one to cut`)
    }
  })
}

test("the widest drum takes five pages of A4 or Letter, with every word showing", async () => {
  const page = await openPage(browser)
  await page.slide("Width", 175)
  const marks = await page.print("more_wall")
  ok(marks.some(mark => mark.text?.includes("for a 175 mm drum")), "the width wasn't set")
  checkLinesAndWords(marks)
  equal(await page.countPages(8.27, 11.69), 5)
  equal(await page.countPages(8.5, 11), 5)
})

// A coat may be retouched, so long as it's still most like its own swatch.
const swatches = {
  Gazelle: [203, 122, 51],
  Stag: [156, 79, 43],
  Ram: [95, 80, 73],
  Bison: [104, 67, 42],
  Horse: [166, 69, 42],
  Giraffe: [223, 167, 76],
}

function speciesWith(coat) {
  const [[species, swatch]] = Object.entries(swatches).sort(
    (a, b) => distance(a[1], coat) - distance(b[1], coat),
  )
  return distance(swatch, coat) < 40 ? species : `no species, but ${coat}`
}

// The one color of some marks, wherever they can be seen.
function colorOf(marks, ...classes) {
  const colors = find(marks, ...classes).flatMap(mark => (mark.color ? [mark.color] : []))
  ok(colors.length > 0, `${classes} can't be seen`)
  ok(colors.every(color => distance(color, colors[0]) < 8), `${classes} isn't all one color`)
  return colors[0]
}

// Returns the inks that the animal has.
function checkAnimal(marks, species) {
  const [coat, shade] = ["ink-coat", "ink-shade"].map(ink => colorOf(marks, ink))
  equal(speciesWith(coat), species)

  // The far legs are the first thing that's drawn, and the near ones are part of the coat.
  const layers = marks.filter(mark => mark.classes[0]?.startsWith("ink-"))
  equal(layers[0].classes[0], "ink-shade")
  ok(timesPaler(coat, shade) >= 1.2, "the far legs aren't darker than the near ones")

  const inks = new Set(layers.map(layer => layer.classes[0]))
  for (const ink of inks) {
    const color = colorOf(marks, ink)
    ok(ink === "ink-coat" || distance(color, coat) >= 25, `${ink} is lost in the coat`)
    if (ink === "ink-pale") ok(timesPaler(color, coat) > 1, "a pale marking is dark")
    if (ink === "ink-dark" || ink === "ink-black") ok(timesPaler(coat, color) > 1, `${ink} is pale`)
  }
  return inks
}

function checkStrip(marks, species) {
  const [near, distant] = [find(marks, "near"), find(marks, "distant")]
  for (const ink of checkAnimal(near, species)) {
    // A hoof or a blaze may be too small to measure in the distance.
    if (find(distant, ink).every(mark => !mark.color)) continue
    ok(timesPaler(colorOf(distant, ink), colorOf(near, ink)) > 1.05, `distant ${ink} isn't paler`)
  }

  const [sky, hills, earth] = ["sky", "hills", "earth"].map(band => colorOf(marks, band))
  ok(distance(sky, hills) >= 20 && distance(hills, earth) >= 20, "a ground's line doesn't show")
  for (const animal of [near, distant]) {
    ok(find(animal, "ink-coat").every(mark => mark.color), "a drawing has lost an animal")
  }
  const [nearCoat, distantCoat] = [near, distant].map(animal => colorOf(animal, "ink-coat"))
  ok(timesPaler(distantCoat, nearCoat) >= 1.3, "the distant animal is hardly paler")
  ok(timesPaler(colorOf(distant, "ink-shade"), distantCoat) < 1, "its far legs aren't darker")
  ok(timesPaler(sky, distantCoat) >= 1.2, "the distant animal is lost in the sky")
  ok(timesPaler(hills, nearCoat) >= 1.5, "the near animal is lost in the plain")
  for (const landmark of ["tuft", "sprout", "stone", "pebbles"]) {
    const color = colorOf(marks, `landmark-${landmark}`)
    ok(timesPaler(earth, color) >= 1.5 && !isDark(color), `the ${landmark} is ${color}`)
  }
}

for (const species of Object.keys(swatches)) {
  test(`${species} has its own coat and darker far legs, and is paler far off`, async () => {
    const page = await openPage(browser)
    await page.click(species)

    // A horse has no horns until a shape is chosen.
    if (species === "Horse") await page.click("Spears")
    const strip = await page.print("strip")
    checkStrip(strip, species)
    if (species === "Ram") {
      const near = ink => colorOf(strip, "near", `ink-${ink}`)
      ok(isGold(near("horn")), "the horns aren't gold")
      ok(timesPaler(near("pale"), near("coat")) >= 1.5, "the fleece isn't paler than the legs")
    }

    equal(speciesWith(colorOf(await page.print("footprints"), "ink-coat")), species)
  })
}

test("the strip has the same colors from a dark screen", async () => {
  const page = await openPage(browser, "dark")
  checkStrip(await page.print("strip"), "Stag")
})

test("a herd that faces left has the same inks, and every word still shows", async () => {
  const page = await openPage(browser)
  await page.click("Faces left")
  const strip = await page.print("strip")
  ok(strip.some(mark => mark.text?.includes("13 drawings")), "the herd wasn't turned")
  checkStrip(strip, "Stag")
  checkLinesAndWords(strip)
  checkLinesAndWords(await page.print("footprints"))
})

function checkFeet(marks) {
  const taken = []
  for (const foot of ["left_hind", "left_fore", "right_hind", "right_fore"]) {
    const [print, bar] = ["print", "stance"].map(part => colorOf(marks, part, `foot-${foot}`))
    ok(distance(print, bar) < 8, `${foot}'s prints don't match its bar`)
    ok(timesPaler(colorOf(marks, "sky"), bar) >= 2, `${foot} is lost in its lane`)
    ok(Math.max(...bar) - Math.min(...bar) >= 40, `${foot} is black or gray`)
    ok(taken.every(other => distance(other, bar) >= 50), `${foot} is like another foot`)
    taken.push(bar)
  }
}

for (const scheme of ["light", "dark"]) {
  test(`each foot has its own color on the chart, from a ${scheme} screen`, async () => {
    const page = await openPage(browser, scheme)
    checkFeet(await page.print("footprints"))
  })
}

test("a ram that follows a stag has its own coat, on the strip and on a sixth page", async () => {
  const page = await openPage(browser)
  await page.click("Add a follower")
  const distantStag = colorOf(await page.print("strip"), "distant", "ink-coat")
  await page.slide("Size", 50)
  await page.click("Ram")
  await page.click("Walk")

  const strip = await page.print("strip")
  checkAnimal(find(strip, "leader"), "Stag")
  ok(distance(colorOf(strip, "distant", "ink-coat"), distantStag) < 8, "the distant coat changed")
  const ram = ink => colorOf(strip, "follower", `ink-${ink}`)
  equal(speciesWith(ram("coat")), "Ram")
  ok(isGold(ram("horn")), "the horns aren't gold")
  ok(timesPaler(ram("pale"), ram("coat")) >= 1.5, "the fleece isn't paler than the legs")

  equal(speciesWith(colorOf(await page.print("footprints"), "ink-coat")), "Stag")
  const chart = await page.print("follower")
  equal(speciesWith(colorOf(chart, "ink-coat")), "Ram")
  checkFeet(chart)
  checkLinesAndWords(chart)
  equal(await page.countPages(8.27, 11.69), 6)
  equal(await page.countPages(8.5, 11), 6)
})
