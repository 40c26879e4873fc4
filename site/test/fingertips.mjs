#!/usr/bin/env node
// A browser may move a broad touch onto a button that's near it. Page tests have only narrow ones.
import assert from "node:assert/strict"
import { withTab } from "./chromium.mjs"

const guest = name => `.guest[data-name=${name}]`
const gap = pair => `.gap[aria-label="${pair}"]`

async function openPhone(tab, act, width, height) {
  await tab.send("Emulation.setDeviceMetricsOverride", { width, height, deviceScaleFactor: 1, mobile: true })
  await tab.send("Emulation.setTouchEmulationEnabled", { enabled: true })
  await tab.visit(act)
}

// Puts a finger down at the first point, and lifts it at the last.
async function touch(tab, radius, points) {
  for (const [i, point] of points.entries()) {
    const touchPoints = [{ ...point, radiusX: radius, radiusY: radius }]
    await tab.send("Input.dispatchTouchEvent", { type: i === 0 ? "touchStart" : "touchMove", touchPoints })
  }

  await tab.send("Input.dispatchTouchEvent", { type: "touchEnd", touchPoints: [] })
  await tab.settle()
}

function line(from, to) {
  return Array.from({ length: 9 }, (_, i) => ({ x: from.x + (to.x - from.x) * i / 8, y: from.y + (to.y - from.y) * i / 8 }))
}

// Each gap that's marked, with its mark.
function marks(tab) {
  return tab.run(() => [...document.querySelectorAll(".gap:not([aria-description='not marked'])")]
    .map(gap => `${gap.ariaLabel} ${gap.ariaDescription}`).sort())
}

const holding = (...pairs) => pairs.map(pair => `${pair} holding hands`).sort()

async function tapAndDrag(tab, radius) {
  await touch(tab, radius, [await tab.middleOf(guest("Basil"))])
  assert.deepEqual(await marks(tab), [])
  await touch(tab, radius, line(await tab.middleOf(guest("Tilly")), await tab.middleOf(guest("Hattie"))))
  assert.deepEqual(await marks(tab), holding("Hattie and Ned", "Ned and Tilly"))
  assert.equal(await tab.run(() => scrollY), 0)
  await touch(tab, radius, [await tab.middleOf(gap("Hattie and Ivor"))])
  assert.deepEqual(await marks(tab), holding("Hattie and Ned", "Ned and Tilly", "Hattie and Ivor"))
}

await withTab(async tab => {
  for (const [width, height] of [[390, 664], [360, 640]]) {
    for (const radius of [16, 20]) {
      console.log(`A fingertip of radius ${radius} taps and drags, at ${width} by ${height}.`)
      await openPhone(tab, "hall-1", width, height)
      await tapAndDrag(tab, radius)
    }
  }
})
