// Takes pictures of the sheets with their print styles, and reads colors off them. The SVG's
// attributes say where to look, so a style that hides or covers a shape shows as a wrong color.

// Opens the page as it starts. `scheme` is "light" or "dark".
export async function openPage(browser, scheme = "light") {
  const { send, run } = await browser.openTab()

  // The window has room for one sheet, and a line of 0.2 mm is over two pixels wide.
  const screen = { width: 964, height: 704, deviceScaleFactor: 3, mobile: false }
  await send("Emulation.setDeviceMetricsOverride", screen)
  await send("Emulation.setScrollbarsHidden", { hidden: true })
  await send("Emulation.setEmulatedMedia", {
    media: "print",
    features: [
      { name: "prefers-color-scheme", value: scheme },
      { name: "prefers-reduced-motion", value: "reduce" },
    ],
  })
  await send("Page.navigate", { url: browser.address })
  await run(async () => {
    while (!document.querySelector(".paper")) await new Promise(requestAnimationFrame)
  })

  return {
    click: label => run(operate, label),
    slide: (label, value) => run(operate, label, value),

    async print(name) {
      const sheet = `.printout-${name} .paper`
      await run(it => document.querySelector(it).scrollIntoView({ behavior: "instant" }), sheet)
      const { data } = await send("Page.captureScreenshot", { optimizeForSpeed: true })
      return run(readMarks, sheet, data)
    },

    async countPages(paperWidth, paperHeight) {
      const { data } = await send("Page.printToPDF", { paperWidth, paperHeight, landscape: true })
      return atob(data).match(/\/Type\s*\/Page\b/g).length
    },
  }
}

async function operate(label, value) {
  const control = [...document.querySelectorAll("button, label, input")].find(
    element => (element.ariaLabel ?? element.textContent.trim()) === label,
  )
  if (value === undefined) {
    control.click()
  } else {
    control.value = value
    control.dispatchEvent(new Event("input", { bubbles: true }))
  }
  await new Promise(requestAnimationFrame)
}

// Runs in the page, and lists what a sheet draws from the back to the front. Each mark has its own
// and its groups' `classes`, and one or two of these, in which a color is [red, green, blue]:
// - `color`, the commonest one where a shape is in front, or null if it hardly is anywhere
// - `samples` along a line, each with the colors on it and a millimeter to either side
// - `text`, with the `paper` behind it and its `ink`, the darkest that covers 2% of its box
async function readMarks(selector, png) {
  const bytes = Uint8Array.from(atob(png), letter => letter.charCodeAt(0))
  const picture = await createImageBitmap(new Blob([bytes]))
  const { width, height } = picture
  const pen = new OffscreenCanvas(width, height).getContext("2d", { willReadFrequently: true })
  const read = (...box) => new Uint32Array(pen.getImageData(...box).data.buffer)
  const rgb = pixel => [pixel & 255, (pixel >> 8) & 255, (pixel >> 16) & 255]
  const darkestFirst = (a, b) => a[1] - b[1]
  pen.drawImage(picture, 0, 0)
  const pixels = read(0, 0, width, height)

  function label(element) {
    const { x, y, width, height } = element.getBoundingClientRect()
    const box = [x, y, width, height].map(length => Math.ceil(length * devicePixelRatio) || 1)
    const colors = Array.from(read(...box), rgb).sort(darkestFirst)
    const at = share => colors[Math.floor(share * colors.length)]
    return { text: element.textContent, ink: at(0.02), paper: at(0.9) }
  }

  function samplesAlong(element, matrix) {
    const colorAt = (x, y) => {
      const place = matrix.transformPoint({ x, y })
      return rgb(pixels[Math.floor(place.y) * width + Math.floor(place.x)])
    }
    const length = element.getTotalLength()
    return Array.from({ length: 200 }, (_, i) => {
      const along = (length * (i + 0.5)) / 200
      const [{ x, y }, next] = [along, along + 0.01].map(at => element.getPointAtLength(at))
      const [dx, dy] = [(y - next.y) * 100, (next.x - x) * 100]
      const aside = mm => colorAt(x + dx * mm, y + dy * mm)

      // A thin line may only fill one of the pixels that it crosses.
      return [[-0.06, 0, 0.06].map(aside).sort(darkestFirst)[0], aside(-1), aside(1)]
    })
  }

  const marks = []
  const areas = []
  function visit(element, outer, outerClasses) {
    const classes = [...element.classList, ...outerClasses]
    const number = name => Number(element.getAttribute(name))
    const steps = [...element.transform.baseVal]
    const matrix = steps.reduce((sum, step) => sum.multiply(step.matrix), outer)
    if (element.matches("use")) {
      const used = document.querySelector(element.getAttribute("href"))
      visit(used, matrix.translate(number("x"), number("y")), classes)
    } else if (element.matches("svg, g")) {
      for (const child of element.children) visit(child, matrix, classes)
    } else if (element.matches("text")) {
      marks.push({ classes, ...label(element) })
    } else {
      const isLine = element.matches(".cut, .trim")
      const path = new Path2D(element.getAttribute("d") ?? "")
      if (element.matches("rect")) path.rect(...["x", "y", "width", "height"].map(number))
      if (!isLine || element.matches(".hole")) areas.push({ path, matrix, index: marks.length })
      marks.push({ classes, samples: isLine ? samplesAlong(element, matrix) : undefined })
    }
  }
  const sheet = document.querySelector(selector)
  visit(sheet, new DOMMatrix().scale(devicePixelRatio).multiply(sheet.getScreenCTM()), [])

  // Each shape is painted again with its index for a color, to find where it's in front.
  pen.clearRect(0, 0, width, height)
  for (const { path, matrix, index } of areas) {
    pen.setTransform(matrix)
    pen.fillStyle = `rgb(${rgb(index)})`
    pen.fill(path)
  }
  const owners = read(0, 0, width, height)
  const tallies = marks.map(() => new Map())
  const neighbors = [-width - 1, -width + 1, width - 1, width + 1]
  owners.forEach((owner, at) => {
    if (owner >>> 24 !== 255 || neighbors.some(step => owners[at + step] !== owner)) return
    const tally = tallies[owner & 0xffffff]
    tally?.set(pixels[at], (tally.get(pixels[at]) ?? 0) + 1)
  })
  for (const { index } of areas) {
    const [pixel, count] = [...tallies[index]].sort((a, b) => b[1] - a[1])[0] ?? [0, 0]
    marks[index].color = count >= 12 ? rgb(pixel) : null
  }
  return marks
}
