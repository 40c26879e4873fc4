#!/usr/bin/env node
// The fanfare plays when this tab's own step wins, and at no other time. Page tests can't hear it.
import assert from "node:assert/strict"
import { setTimeout as sleep } from "node:timers/promises"
import { withTab } from "./chromium.mjs"
import { countNotes, listenTo } from "./listening.mjs"

const answer = ["Ada and Basil", "Basil and Clara", "Gus and Mabel", "Mabel and Ned", "Hattie and Ivor", "Ivor and Opal"]

// This is well over the length of a fanfare.
const listeningTime = 2000

// `notes` counts all that the tab has played since it loaded.
async function expectState(tab, expected) {
  await sleep(listeningTime)
  const isSolved = await tab.run(() => document.querySelector(".finale h3")?.textContent === "Bravo!")
  assert.deepEqual({ isSolved, notes: await countNotes(tab, "Lesson 1") }, expected)
}

await withTab(async (tab, openTab) => {
  const other = await openTab()
  for (const it of [tab, other]) {
    await listenTo(it)
    await it.visit("lessons-1")
  }

  console.log("A win plays seven notes, and none in another tab.")
  for (const pair of answer) await tab.press(pair)
  await expectState(tab, { isSolved: true, notes: 7 })
  await expectState(other, { isSolved: true, notes: 0 })

  console.log("Undo plays none, and Redo plays the seven again.")
  await tab.press("Undo")
  await expectState(tab, { isSolved: false, notes: 7 })
  await tab.press("Redo")
  await expectState(tab, { isSolved: true, notes: 14 })

  console.log("A reload plays none.")
  await tab.load("lessons-1")
  await expectState(tab, { isSolved: true, notes: 0 })
})
