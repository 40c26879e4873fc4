#!/usr/bin/env node
// A high-contrast theme replaces backgrounds, but not an SVG's colors. Page tests can't force one.
import assert from "node:assert/strict"
import { withTab } from "./chromium.mjs"

// What WCAG asks of text.
const textContrast = 4.5

// Runs in the page. Gives the lightest and darkest pixel's luminance in the box of each match.
async function measure(picture, selector) {
  const bitmap = await createImageBitmap(new Blob([Uint8Array.from(atob(picture), it => it.charCodeAt(0))]))
  const pen = new OffscreenCanvas(bitmap.width, bitmap.height).getContext("2d")
  pen.drawImage(bitmap, 0, 0)
  const linear = value => value <= 10 ? value / 3295 : ((value / 255 + 0.055) / 1.055) ** 2.4
  return [...document.querySelectorAll(selector)].map(element => {
    const { x, y, width, height } = element.getBoundingClientRect()

    // The top and bottom of a digit's box may have some of the next row's.
    const box = [x, y + height * 0.2, width, Math.max(height * 0.6, 1)]
    const { data } = pen.getImageData(...box.map(it => it * devicePixelRatio))
    const pixels = Array.from({ length: data.length / 4 }, (_, i) =>
      0.2126 * linear(data[4 * i]) + 0.7152 * linear(data[4 * i + 1]) + 0.0722 * linear(data[4 * i + 2]))
    return { text: element.textContent, lightest: Math.max(...pixels), darkest: Math.min(...pixels) }
  })
}

// The text of each match, once it has been seen to stand out from what's behind it.
async function read(tab, selector) {
  const { data } = await tab.send("Page.captureScreenshot")
  const matches = await tab.run(measure, data, selector)
  assert(matches.length > 0, `nothing matches ${selector}`)
  for (const { text, lightest, darkest } of matches) {
    const contrast = (lightest + 0.05) / (darkest + 0.05)
    assert(contrast >= textContrast, `"${text}" in ${selector} has a contrast of ${contrast.toFixed(1)}`)
  }

  return matches.map(match => match.text).join(", ")
}

// How each card's background and edge are drawn.
function cardLooks(tab) {
  return tab.run(() => [...document.querySelectorAll(".trial")].map(card => {
    const { backgroundColor, boxShadow } = getComputedStyle(card)
    return { backgroundColor, boxShadow }
  }))
}

// The stage has its own carpet in any theme. On it, a row where nobody jumps is dimmed on purpose,
// and the names beside a gap are only for the keyboard.
const drawnText = "svg text:not(.quiet *, .in-focus *)"

// Each has an act, its ink and the controls to press.
const screens = {
  "the largest notebook": ["hall-6", [], ["Hint"]],
  "cards that agree and clash": ["lessons-1", [0, 1, 5, 6], []],
  "a supposition": ["parlor-1", [], ["Suppose", "Mabel and Ned", "Ned and Tilly", "Hint"]],
  "the finale": ["lessons-1", [0, 1, 6, 10, 36, 38], ["What was Trial 1 for?"]],
}

await withTab(async tab => {
  await tab.send("Emulation.setDeviceMetricsOverride", { width: 1280, height: 1400, deviceScaleFactor: 2, mobile: false })
  for (const scheme of ["dark", "light"]) {
    const features = { "forced-colors": "active", "prefers-color-scheme": scheme, "prefers-reduced-motion": "reduce" }
    await tab.send("Emulation.setEmulatedMedia", { features: Object.entries(features).map(([name, value]) => ({ name, value })) })

    console.log(`A card and a hint's route can be read in a ${scheme} theme, and the chosen card stands out.`)
    await tab.visit("parlor-1")
    await tab.press("Hint")
    assert.equal(await read(tab, ".trials li:nth-child(2) [aria-pressed=false] text"), "0, 0, 1, 3")
    assert.equal(await read(tab, ".hint text"), "1, 2, 0, 0")
    const [chosen, ...others] = await cardLooks(tab)
    assert(others.every(other => other.backgroundColor !== chosen.backgroundColor && other.boxShadow !== chosen.boxShadow))

    for (const [screen, [act, held, labels]] of Object.entries(screens)) {
      console.log(`So can all that's drawn as text on ${screen}.`)
      await tab.visit(act, held)
      for (const label of labels) await tab.press(label)
      await read(tab, drawnText)
      if (labels.includes("Suppose")) await read(tab, ".sketch .pencil")
    }
  }
})
