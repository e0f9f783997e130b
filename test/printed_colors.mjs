#!/usr/bin/env node
// Checks the colors on the printed sheets, which a page test can't see.
import { equal, ok } from "node:assert/strict"
import { after, test } from "node:test"
import { openBrowser } from "./support/chromium.mjs"
import { isDark, isWhite, timesPaler } from "./support/colors.mjs"
import { openPage } from "./support/printer.mjs"

const browser = await openBrowser()
after(() => browser.close())

const sheets = ["strip", "wall", "more_wall", "base", "footprints"]

// The marks that have all of these classes, of which there has to be one at least.
function find(marks, ...classes) {
  const found = marks.filter(mark => classes.every(name => mark.classes.includes(name)))
  ok(found.length > 0, `nothing has the classes ${classes}`)
  return found
}

const shareOf = (items, isCounted) => items.filter(isCounted).length / items.length

// The share of a line that's darker than what's beside it, on one side at least.
const inked = (line, contrast) =>
  shareOf(line.samples, ([on, ...sides]) => sides.some(side => timesPaler(side, on) >= contrast))

function checkLinesAndWords(marks) {
  for (const line of find(marks, "cut")) {
    const isBroken = line.classes.includes("fold") || line.classes.includes("seam")
    ok(inked(line, 2.5) >= (isBroken ? 0.1 : 0.95), `the line ${line.classes} doesn't show`)
  }
  for (const { text, ink, paper } of marks.filter(mark => mark.text)) {
    ok(timesPaler(paper, ink) >= 4.5, `"${text}" can't be read`)
  }
}

async function printWall(page) {
  return [...(await page.print("wall")), ...(await page.print("more_wall"))]
}

for (const scheme of ["light", "dark"]) {
  test(`each line to cut and each word shows, from a ${scheme} screen`, async () => {
    const page = await openPage(browser, scheme)
    for (const sheet of sheets) {
      const marks = await page.print(sheet)
      checkLinesAndWords(marks)
      if (sheet === "base") ok(inked(find(marks, "trim")[0], 1.8) >= 0.95, "the arrow doesn't show")
    }
  })

  test(`each slot shows against the wall, dark or not, from a ${scheme} screen`, async () => {
    const page = await openPage(browser, scheme)
    const dark = await printWall(page)
    equal(find(dark, "hole").length, 12)
    ok(find(dark, "wall").every(wall => isDark(wall.color)), "the wall isn't dark")
    for (const { color, samples } of find(dark, "hole")) {
      ok(isWhite(color), `a slot in the dark wall is ${color}`)
      ok(samples.every(([, ...sides]) => sides.some(isDark)), "the wall isn't dark round a slot")
    }

    await page.click("Print the wall dark")
    const plain = await printWall(page)
    checkLinesAndWords(plain)
    equal(find(plain, "hole").length, 12)
    for (const { color, samples } of find(plain, "hole")) {
      const outlined = shareOf(samples, ([on, ...sides]) => isDark(on) && sides.every(isWhite))
      ok(isWhite(color) && outlined >= 0.95, "a slot hasn't a dark outline on white")
    }
    for (const line of [...find(plain, "fold"), ...find(plain, "seam")]) {
      ok(inked(line, 2.5) <= 0.8, `the line ${line.classes} looks like one to cut`)
    }
  })
}

test("the widest drum still takes five pages of A4 or Letter, with every word showing", async () => {
  const page = await openPage(browser)
  await page.slide("Width", 175)
  const marks = await page.print("more_wall")
  ok(marks.some(mark => mark.text?.includes("for a 175 mm drum")), "the width wasn't set")
  checkLinesAndWords(marks)
  equal(await page.countPages(8.27, 11.69), 5)
  equal(await page.countPages(8.5, 11), 5)
})
