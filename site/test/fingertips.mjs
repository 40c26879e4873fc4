#!/usr/bin/env node
// A browser may move a broad touch onto a button that's near it. Page tests have only narrow ones.
import assert from "node:assert/strict"
import { setTimeout as sleep } from "node:timers/promises"
import { withTab } from "./chromium.mjs"

const guest = name => `.guest[data-name=${name}]`
const gap = pair => `.gap[aria-label="${pair}"]`

async function openPhone(tab, act, width, height) {
  await tab.send("Emulation.setDeviceMetricsOverride", { width, height, deviceScaleFactor: 1, mobile: true })
  await tab.send("Emulation.setTouchEmulationEnabled", { enabled: true })
  await tab.visit(act)
}

// Puts a finger down at the first point, and lifts it at the last.
async function touch(tab, radius, points) {
  for (const [i, point] of points.entries()) {
    const touchPoints = [{ ...point, radiusX: radius, radiusY: radius }]
    await tab.send("Input.dispatchTouchEvent", { type: i === 0 ? "touchStart" : "touchMove", touchPoints })
  }

  // A drag comes to rest first, since Chromium takes a tap just after a flick as stopping it.
  if (points.length > 1) await sleep(120)
  await tab.send("Input.dispatchTouchEvent", { type: "touchEnd", touchPoints: [] })
  await tab.settle()
}

function line(from, to) {
  return Array.from({ length: 9 }, (_, i) => ({ x: from.x + (to.x - from.x) * i / 8, y: from.y + (to.y - from.y) * i / 8 }))
}

// Each gap that's marked, with its mark.
function marks(tab) {
  return tab.run(() => [...document.querySelectorAll(".gap:not([aria-description='not marked'])")]
    .map(gap => `${gap.ariaLabel} ${gap.ariaDescription}`).sort())
}

const holding = (...pairs) => pairs.map(pair => `${pair} holding hands`).sort()

async function tapAndDrag(tab, radius) {
  await touch(tab, radius, [await tab.middleOf(guest("Basil"))])
  assert.deepEqual(await marks(tab), [])
  await touch(tab, radius, line(await tab.middleOf(guest("Tilly")), await tab.middleOf(guest("Hattie"))))
  assert.deepEqual(await marks(tab), holding("Hattie and Ned", "Ned and Tilly"))
  assert.equal(await tab.run(() => scrollY), 0)
  await touch(tab, radius, [await tab.middleOf(gap("Hattie and Ivor"))])
  assert.deepEqual(await marks(tab), holding("Hattie and Ned", "Ned and Tilly", "Hattie and Ivor"))
}

// Each guest or gap, with its name, its middle and its size on the screen.
function placesOf(tab, selector) {
  return tab.run(selector => [...document.querySelectorAll(selector)].map(element => {
    const { x, y, width, height } = element.getBoundingClientRect()
    return { name: element.dataset.name ?? element.ariaLabel, x: x + width / 2, y: y + height / 2, width, height }
  }), selector)
}

async function expectTouchToJoin(tab, radius, points, pairs) {
  await touch(tab, radius, points.map(({ x, y }) => ({ x, y })))
  const found = { marks: await marks(tab), scrolled: await tab.run(() => scrollY) }
  assert.deepEqual(found, { marks: holding(...pairs), scrolled: 0 }, `radius ${radius} at ${JSON.stringify(points[0])} gave ${JSON.stringify(found)}`)
  if (pairs.length > 0) await tab.press("Undo")
}

let seed = 1
const below = limit => (seed = seed * 48271 % 2147483647) % limit

// Touches guests, gaps and the places between them, at random.
async function touchAnywhere(tab, count) {
  const [guests, gaps] = [await placesOf(tab, ".guest"), await placesOf(tab, ".gap")]
  for (let i = 0; i < count; i++) {
    const radius = i % 2 === 0 ? 20 : 1 + below(20)
    const aimed = gaps[below(gaps.length)]
    const ends = aimed.name.split(" and ").map(name => guests.find(guest => guest.name === name))
    if (below(2) === 0) ends.reverse()
    await expectTouchToJoin(tab, radius, [aimed], [aimed.name])
    await expectTouchToJoin(tab, radius, [ends[0]], [])
    await expectTouchToJoin(tab, radius, line(...ends), [aimed.name])

    // A tap goes by its own middle. One on the very edge of a gap could go either way.
    const point = { x: aimed.x + below(41) - 20, y: aimed.y + below(41) - 20 }
    const outside = gap => Math.max(Math.abs(point.x - gap.x) - gap.width / 2, Math.abs(point.y - gap.y) - gap.height / 2)
    const isWellInside = gap => Math.hypot((point.x - gap.x) / gap.width, (point.y - gap.y) / gap.height) < 0.45
    const under = gaps.filter(gap => outside(gap) < 1)
    if (under.every(isWellInside)) await expectTouchToJoin(tab, radius, [point], under.map(gap => gap.name))
  }
}

await withTab(async tab => {
  for (const [width, height] of [[390, 664], [360, 640]]) {
    for (const radius of [16, 20]) {
      console.log(`A fingertip of radius ${radius} taps and drags, at ${width} by ${height}.`)
      await openPhone(tab, "hall-1", width, height)
      await tapAndDrag(tab, radius)
    }
  }

  for (const [act, width, count] of [["hall-1", 360, 24], ["hall-1", 412, 8], ["salon-1", 360, 8], ["parlor-1", 360, 4]]) {
    console.log(`Fingertips of any radius up to 20 touch ${act} anywhere, at a width of ${width}.`)
    await openPhone(tab, act, width, 700)
    await touchAnywhere(tab, count)
  }
})
