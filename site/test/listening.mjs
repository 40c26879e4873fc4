// Counts the notes that a page plays.
import assert from "node:assert/strict"
import { setTimeout as sleep } from "node:timers/promises"

// Runs in the page, and lists the act that's showing as each note begins.
function listen() {
  window.notes = []
  const start = AudioScheduledSourceNode.prototype.start
  AudioScheduledSourceNode.prototype.start = function (when = 0) {
    const note = () => notes.push(document.querySelector(".billing h2").textContent)
    const delay = 1000 * (when - this.context.currentTime)
    if (delay > 0) setTimeout(note, delay)
    else note()
    start.call(this, when)
  }
}

// Every page that the tab loads from now on has its notes listed.
export async function listenTo(tab) {
  await tab.send("Page.enable")
  await tab.send("Page.addScriptToEvaluateOnNewDocument", { source: `(${listen})()` })
}

export const countNotes = (tab, act) => tab.run(act => notes.filter(it => it === act).length, act)

export async function waitForNote(tab, act) {
  for (let tries = 0; await countNotes(tab, act) === 0; tries++) {
    assert(tries < 500, `${act} made no sound`)
    await sleep(20)
  }
}
