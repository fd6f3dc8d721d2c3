#!/usr/bin/env node
// Enlarges the browser's font, which a page test can't.
import assert from "node:assert/strict"
import { withChromium } from "./chromium.mjs"

async function checkCountdownRow(tab) {
  await tab.resize(1366, 650, 20)
  for (const target of ["[aria-label='Hat 2']", "[aria-label='Facing right']", "#spot-3-1"]) await tab.click(target)
  await tab.visit("/?party=lively&crowd=1")
  await tab.play(".")
  await tab.click(".countdown li:last-child button")
  const after = await tab.run(() => ({
    address: location.search,
    next: document.querySelector(".current b")?.innerText,
    picked: document.querySelector(".peeked b")?.innerText,
    draft: JSON.parse(localStorage.draft),
  }))

  const draft = "7x5-ee2reeee-eeeeeee-PeeeeeF-eeeeeee-eeeeeee"
  assert.deepEqual(after, { address: "?party=lively&crowd=1", next: "9", picked: "1", draft })
}

const fonts = [16, 18, 20, 22, 24]

// Wide, upright and sideways, with the smallest of each.
const sizes = [
  [1920, 950], [1366, 650], [1280, 720], [1024, 700], [900, 500],
  [768, 1024], [426, 809], [390, 664], [320, 568],
  [932, 430], [667, 331], [640, 280],
]

// An address, and the keys that lead to each screen from the one before.
const games = [
  ["/?city=auckland", ["", "..........", "h"]],
  ["/?city=san_francisco", ["", ">.>.v>v>>^"]],
  ["/?city=new_york", [".h<"]],
  ["/?party=lively&crowd=1", ["", ">>^>.v>.>^"]],
  ["/?own=5x3-eee3de-PeeeF-10reeee", ["", ">>...>...."]],
  ["/?crowd=23", [""]],
]

// This runs in the page. It lists whatever covers a button, or is off the backdrop or its dialog.
function findFaults() {
  const root = document.querySelector("dialog") ?? document.querySelector(".night")
  const isShown = it => it.checkVisibility({ visibilityProperty: true }) && it.clientWidth !== 1
  const parts = [...root.querySelectorAll("button, .stage .board, .hat:not(path), .detour")]
    .filter(isShown)
    .map(element => ({ element, box: element.getBoundingClientRect() }))

  const texts = document.createTreeWalker(root, NodeFilter.SHOW_TEXT)
  while (texts.nextNode()) {
    const element = texts.currentNode.parentElement
    if (!isShown(element) || element.closest("svg, .sr-only")) continue
    const range = new Range()
    range.selectNode(texts.currentNode)

    // A line's box has room for accents, which may reach into the next line.
    for (const { x, y, width, height } of range.getClientRects()) {
      parts.push({ element, isText: true, box: new DOMRect(x, y + height / 5, width, (height * 3) / 5) })
    }
  }

  const name = ({ element }) => `"${element.getAttribute("aria-label") ?? element.textContent}"`
  const overlap = (a, b) =>
    Math.min(a.right, b.right) - Math.max(a.left, b.left) > 0.5 &&
    Math.min(a.bottom, b.bottom) - Math.max(a.top, b.top) > 0.5

  const { left, right, top, height } = root.getBoundingClientRect()
  const bottom = top + (root.matches("dialog") ? root.scrollHeight : height)
  const buttons = parts.filter(it => !it.isText && it.element.matches("button, .board"))
  const faults = document.body.scrollWidth > document.body.clientWidth ? ["the page scrolls sideways"] : []
  for (const part of parts) {
    const { box } = part
    if (box.left < left - 0.5 || box.right > right + 0.5 || box.top < top - 0.5 || box.bottom > bottom + 0.5) {
      faults.push(`${name(part)} is off the backdrop`)
    }

    for (const button of buttons) {
      const isOwn = button.element.contains(part.element)
      if (!isOwn && overlap(box, button.box)) faults.push(`${name(part)} covers ${name(button)}`)
    }
  }

  return faults
}

// This runs in the page too.
function measureDesk() {
  const { offsetLeft, offsetTop } = document.querySelector(".tools")
  return [offsetLeft, offsetTop, document.body.scrollHeight].join()
}

const faults = []

async function checkScreen(tab, screen, checkMore = () => []) {
  // Buttons are larger on a touch screen.
  for (const pointer of ["touch", "mouse"]) {
    await tab.setTouchScreen(pointer === "touch")
    for (const font of fonts) {
      for (const [width, height] of sizes) {
        const setting = `${width} by ${height}, font ${font}, ${pointer}`
        await tab.resize(width, height, font)
        const found = [...(await tab.run(findFaults)), ...(await checkMore(setting))]
        if (found.length > 0) faults.push(`${screen} at ${setting}: ${[...new Set(found)].join("; ")}`)
      }
    }
  }
}

// The tools also have to be in one place on all of a game's screens, on a page of one height.
async function checkGame(tab, address, steps) {
  const desks = {}
  for (const keys of steps) {
    await tab.play(keys)
    await tab.waitFor(keys.length === 10 ? ".result" : ".forecast, .result")
    await checkScreen(tab, `${address} after "${keys}"`, async setting => {
      const desk = await tab.run(measureDesk)
      return desk === (desks[setting] ??= desk) ? [] : ["the tools have moved"]
    })
  }
}

async function checkEditorAndDialogs(tab) {
  // This draft has the longest verdict, and the click gets a long refusal.
  await tab.run(() => (localStorage.draft = JSON.stringify("5x3-eeeee-PeeF5l-eeeee")))
  await tab.visit("/?editor")
  for (const target of ["[aria-label=Robin]", "#spot-1-1"]) await tab.click(target)
  await tab.waitFor(".refused")
  await checkScreen(tab, "the editor")
  for (const dialog of ["Cities", "How to play"]) {
    await tab.resize(1280, 800, 16)
    await tab.click(`nav [aria-label='${dialog}']`)
    await tab.waitFor("dialog")
    await checkScreen(tab, dialog)
    await tab.visit("/?editor")
  }
}

await withChromium(async open => {
  for (const [address, steps] of games) await checkGame(await open(address), address, steps)
  await checkEditorAndDialogs(await open("/?editor"))
  assert.equal(faults.length, 0, `${faults.length} screens have faults:\n${faults.join("\n")}`)
  await checkCountdownRow(await open("/?editor"))
})
