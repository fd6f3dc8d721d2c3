#!/usr/bin/env node
// Has the browser refuse to copy a link, which a page test can't.
import assert from "node:assert/strict"
import { withChromium } from "./chromium.mjs"

// These run in the page.
function pressCopyLink(hasClipboard) {
  const refuse = () => Promise.reject(new DOMException("refused", "NotAllowedError"))
  const value = hasClipboard ? { write: refuse, writeText: refuse } : undefined
  Object.defineProperty(navigator, "clipboard", { value, configurable: true })
  document.execCommand = () => false
  Array.from(document.querySelectorAll("button")).find(it => it.innerText === "Copy link").click()
}

function readDialog() {
  const { value, selectionStart, selectionEnd } = document.activeElement
  const saysCopied = document.body.innerText.includes("Link copied.")
  return { origin, value, selected: value.slice(selectionStart, selectionEnd), saysCopied }
}

await withChromium(async open => {
  for (const [from, shared, hasClipboard] of [
    ["/?editor", "/?own=7x5-eeeeeee-eeeeeee-PeeeeeF-eeeeeee-eeeeeee", true],
    ["/?own=5x3-eee3de-PeeeF-10reeee", "/?own=5x3-eee3de-PeeeF-10reeee", false],
    ["/?party=busy&crowd=7", "/?party=busy&crowd=7", true],
  ]) {
    const tab = await open(from)
    await tab.run(pressCopyLink, hasClipboard)
    await tab.waitFor("dialog textarea:focus")
    const { origin, ...shown } = await tab.run(readDialog)
    assert.deepEqual(shown, { value: origin + shared, selected: origin + shared, saysCopied: false })
    await tab.run(() => document.querySelector("dialog [aria-label=Close]").click())
    await tab.waitFor("body:not(:has(dialog))")
  }
})
