#!/usr/bin/env node
// Times the built page on the largest square, since a page test's clock is simulated.
import assert from "node:assert/strict"
import { withChromium } from "./chromium.mjs"

// Of all that a search for slow crowds found, this has the most positions: ten times the usual.
const tangle =
  "9x7-8r5de1d2ue3l2ue-2dee1le1u7ree-6l7r9le2u6d2u7de-Pee2d1r8l1l3lF-e1u1de7d2l3u4l4u-2re1le2re9u2r3l-3u1re9d1lee5u3d"

// This runs in the page. It gives the milliseconds until each click's answer, and the answer.
async function timeClicks(targets, answer) {
  const results = []
  for (const target of targets) {
    const named = [...document.querySelectorAll("button")].find(it => it.innerText === target)
    const start = performance.now()
    ;(named ?? document.querySelector(target)).dispatchEvent(new MouseEvent("click", { bubbles: true }))
    await new Promise(resolve => setTimeout(resolve))
    results.push({ time: performance.now() - start, says: document.querySelector(answer).innerText })
  }

  return results
}

// The limits are several times what's usual, to allow for a busy machine.
function checkMedian(name, results, limit) {
  const times = results.map(it => Math.round(it.time)).sort((a, b) => a - b)
  const median = times[times.length >> 1]
  console.log(`${name}: ${median} ms typically, and ${times.at(-1)} ms at worst`)
  assert.ok(median < limit, `${name} took ${median} ms`)
}

// Erases a reveler and brings them back, ten times over.
async function checkPainting(name, tab, spot, verdict, limit) {
  await tab.run(timeClicks, ["Edit this crowd", "[aria-label=Eraser]"], "main")
  const results = await tab.run(timeClicks, Array(10).fill([spot, "Undo"]).flat(), ".verdict")
  for (const [at, { says }] of results.entries()) assert.equal(says === verdict, at % 2 === 1, says)
  checkMedian(name, results, limit)
}

await withChromium(async open => {
  await checkPainting("San Francisco", await open("/?city=san_francisco"), "#spot-1-4", "1 way to win.", 150)

  const tab = await open(`/?own=${tangle}`)
  await tab.play("..........")
  checkMedian("a hint in the tangle", await tab.run(timeClicks, Array(5).fill("Hint"), ".news"), 1000)
  await checkPainting("the tangle", tab, "#spot-8-4", "14 ways to win.", 1000)
})
