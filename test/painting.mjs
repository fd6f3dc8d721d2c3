#!/usr/bin/env node
// Times the built page on the largest square, since a page test's clock is simulated.
import assert from "node:assert/strict"
import { withChromium } from "./chromium.mjs"

// Of all that a search for slow crowds found with the friends at the edges, this has the most
// positions: ten times the usual.
const tangle =
  "9x7-8r5de1d2ue3l2ue-2dee1le1u7ree-6l7r9le2u6d2u7de-Pee2d1r8l1l3lF-e1u1de7d2l3u4l4u-2re1le2re9u2r3l-3u1re9d1lee5u3d"

// A search with the friends one step in found this, which has more positions and more guests.
const innerTangle =
  "9x7-10d5d7r1d4r3d5d6de-10d4dee4l3d5dF4l-8r5uee7r7le5d4d-ePe1de5d8d10ue-7r1uee3d2l9r9r1u-2r7d3ue2r1l3u5u6u-3u6u5r3d5r2r2l2l3u"

// This runs in the page. It gives the milliseconds until each click's answer, and the answer.
async function timeClicks(targets, answer) {
  const results = []
  for (const target of targets) {
    const named = [...document.querySelectorAll("button")].find(it => it.innerText === target)
    const start = performance.now()
    ;(named ?? document.querySelector(target)).dispatchEvent(new MouseEvent("click", { bubbles: true }))
    await new Promise(resolve => setTimeout(resolve))
    results.push({ time: performance.now() - start, says: document.querySelector(answer).innerText })
  }

  return results
}

// The limits are several times what's usual, to allow for a busy machine.
function checkMedian(name, results, limit) {
  const times = results.map(it => Math.round(it.time)).sort((a, b) => a - b)
  const median = times[times.length >> 1]
  console.log(`${name}: ${median} ms typically, and ${times.at(-1)} ms at worst`)
  assert.ok(median < limit, `${name} took ${median} ms`)
}

// Erases a reveler and brings them back, ten times over.
async function checkPainting(name, tab, spot, verdict, limit) {
  await tab.run(timeClicks, ["Edit this crowd", "[aria-label=Eraser]"], "main")
  const results = await tab.run(timeClicks, Array(10).fill([spot, "Undo"]).flat(), ".verdict")
  for (const [at, { says }] of results.entries()) assert.equal(says === verdict, at % 2 === 1, says)
  checkMedian(name, results, limit)
}

await withChromium(async open => {
  await checkPainting("San Francisco", await open("/?city=san_francisco"), "#spot-1-4", "1 way to win.", 150)

  for (const [name, own, spot, verdict] of [
    ["the tangle", tangle, "#spot-8-4", "14 ways to win."],
    ["the inner tangle", innerTangle, "#spot-9-2", "148 ways to win."],
  ]) {
    const tab = await open(`/?own=${own}`)
    await tab.play("..........")
    checkMedian(`a hint in ${name}`, await tab.run(timeClicks, Array(5).fill("Hint"), ".news"), 1000)
    await checkPainting(name, tab, spot, verdict, 1000)
  }
})
