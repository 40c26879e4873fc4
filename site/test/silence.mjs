#!/usr/bin/env node
// An act that's been left starts no more sounds. Page tests can't hear them.
import assert from "node:assert/strict"
import { setTimeout as sleep } from "node:timers/promises"
import { withTab } from "./chromium.mjs"
import { countNotes, listenTo, waitForNote } from "./listening.mjs"

async function chooseAct(tab, act) {
  await tab.press("Programme")
  await tab.run(act => document.querySelector(`.ticket[href="?act=${act}"]`).click(), act)
  await tab.settle()
}

const secret = [0, 1, 6, 10, 36, 38]

// Each of these begins a sound in Lesson 1, given its ink and the controls to press.
const sounds = {
  "every trial's replay": [secret, ["Replay every trial"]],
  "a plain replay": [secret, ["Replay"]],
  "a tingle for fun": [secret, ["Choose Ada"]],
  "a trial of your own": [[0, 1], ["Call your own trial", "Choose Clara", "Nobody"]],
  "the fanfare": [secret.slice(1), ["Ada and Basil"]],
}

const exits = {
  "going on": tab => tab.press("On to Lesson 2"),
  "the Programme": tab => chooseAct(tab, "lessons-2"),
  "Back": tab => tab.run(() => history.back()),
}

// This is longer than any pause in a replay.
const longestRest = 1500

await withTab(async tab => {
  await listenTo(tab)
  for (const [sound, [held, labels]] of Object.entries(sounds)) {
    for (const [exit, leave] of Object.entries(exits)) {
      // Only a solved act leads on.
      if (exit === "going on" && labels.includes("Nobody")) continue
      console.log(`Leaving by ${exit} ends ${sound}.`)
      await tab.visit("lessons-1", held)

      // This gives Back an act to go to.
      for (const act of ["lessons-2", "lessons-1"]) await chooseAct(tab, act)
      for (const label of labels) await tab.press(label)
      await waitForNote(tab, "Lesson 1")
      await leave(tab)
      await sleep(longestRest)
      assert.equal(await tab.run(() => document.querySelector(".billing h2").textContent), "Lesson 2")
      assert.equal(await countNotes(tab, "Lesson 2"), 0, `${sound} went on after leaving by ${exit}`)
    }

    console.log("Replay in Lesson 2 still sounds.")
    await tab.press("Replay")
    await waitForNote(tab, "Lesson 2")
  }

  console.log("Leaving the site ends a replay, though the browser keeps the page for Forward.")
  await tab.visit("lessons-1", secret)
  await tab.press("Replay every trial")
  await waitForNote(tab, "Lesson 1")
  await tab.run(() => addEventListener("pagehide", () => notes.length = 0))
  for (const step of [-1, 1]) {
    const { currentIndex, entries } = await tab.send("Page.getNavigationHistory")
    await tab.send("Page.navigateToHistoryEntry", { entryId: entries[currentIndex + step].id })
    await sleep(longestRest)
  }

  assert.equal(await countNotes(tab, "Lesson 1"), 0, "a replay went on after leaving the site")
})
