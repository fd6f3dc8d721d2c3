#!/usr/bin/env node
// Enlarges the browser's font, which a page test can't.
import assert from "node:assert/strict"
import { withChromium } from "./chromium.mjs"

async function checkCountdownRow(tab) {
  await tab.resize(1366, 650, 20)
  for (const target of ["[aria-label='Hat 2']", "[aria-label='Facing right']", "#spot-3-1"]) await tab.click(target)
  await tab.visit("/?party=lively&crowd=1")
  await tab.play(".")
  await tab.click(".countdown li:last-child button")
  const after = await tab.run(() => ({
    address: location.search,
    next: document.querySelector(".current b")?.innerText,
    picked: document.querySelector(".peeked b")?.innerText,
    draft: JSON.parse(localStorage.draft),
  }))

  const draft = "7x5-ee2reeee-eeeeeee-PeeeeeF-eeeeeee-eeeeeee"
  assert.deepEqual(after, { address: "?party=lively&crowd=1", next: "9", picked: "1", draft })
}

await withChromium(async open => {
  await checkCountdownRow(await open("/?editor"))
})
