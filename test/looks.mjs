#!/usr/bin/env node
// Looks at the built page's pixels, for what a player has to be able to see on the board.
import assert from "node:assert/strict"
import { until, withChromium } from "./chromium.mjs"

// WCAG's contrast ratio, from 1 to 21. It asks for 3 for a shape, and 4.5 for text.
function contrast(one, other) {
  const [dark, light] = [one, other].map(luminance).sort((a, b) => a - b)
  return (light + 0.05) / (dark + 0.05)
}

function luminance(color) {
  const linear = it => (it <= 0.04045 ? it / 12.92 : ((it + 0.055) / 1.055) ** 2.4)
  const [red, green, blue] = color.map(it => linear(it / 255))
  return 0.2126 * red + 0.7152 * green + 0.0722 * blue
}

// A point near the middle of a spot, which is 100 units wide. Columns and rows count from 1.
const near = (column, row, across, down) => [(column - 1) * 100 + across, (row - 1) * 100 + down]

const range = (from, to) => Array.from({ length: to - from }, (_, at) => from + at)

// Waits until the crowd has stopped, and nothing is still fading in or out.
async function settle(tab) {
  await tab.waitFor(".forecast")
  await until(() => tab.run(() => document.getAnimations().length === 0))
}

async function revelersIn(tab) {
  await settle(tab)
  const labels = await tab.run(() =>
    [...document.querySelectorAll("[aria-label^=Hat]")].map(it => it.getAttribute("aria-label")),
  )

  return labels.map(label => {
    const [hat, column, row] = label.match(/\d+/g).map(Number)
    return { label, hat, column, row }
  })
}

async function checkWhoIsLit(tab) {
  const revelers = await revelersIn(tab)
  assert.deepEqual([revelers.length, revelers.filter(it => it.hat === 2).length], [12, 6])

  // The light is brightest at a spot's edge. Auckland's column 3, row 3 is bare paving.
  const spots = [{ column: 3, row: 3 }, ...revelers]
  const [paving, ...edges] = await tab.colorsAt(spots.map(it => near(it.column, it.row, -47, -28)))
  for (const [at, { label, hat }] of revelers.entries()) {
    const glow = contrast(edges[at], paving)
    assert.ok(hat === 2 ? glow >= 3 : glow < 1.2, `${label} stands out from the paving by ${glow}`)
  }
}

async function checkHatNumbers(tab) {
  const revelers = await revelersIn(tab)
  assert.deepEqual(new Set(revelers.map(it => it.hat)), new Set(range(1, 11)))

  // A point on the brim, and then all of the crown.
  const hatPoints = [[-22, -1], ...range(-16, 17).flatMap(x => range(-29, -4).map(y => [x, y]))]
  const colors = await tab.colorsAt(
    revelers.flatMap(it => hatPoints.map(([x, y]) => near(it.column, it.row, x, y))),
  )

  for (const { label } of revelers) {
    const [felt, ...crown] = colors.splice(0, hatPoints.length)
    const inked = crown.filter(color => contrast(color, felt) >= 4.5).length / crown.length
    assert.ok(0.1 < inked && inked < 0.7, `${label} has clear ink on ${inked} of its crown`)
  }
}

// The forecast's color along an outline, half of which has to stand out from what's behind it.
async function markColor(tab, name, outline) {
  await settle(tab)
  const shown = await tab.colorsAt(outline)
  await tab.run(() => { document.querySelector(".forecast").style.display = "none" })
  const behind = await tab.colorsAt(outline)
  const marked = shown.filter((color, at) => contrast(color, behind[at]) >= 3)
  const share = marked.length / outline.length
  assert.ok(share >= 0.5, `${name} shows along ${share} of its outline`)
  return marked.sort((a, b) => luminance(a) - luminance(b))[Math.floor(marked.length / 2)]
}

async function checkForecast(auckland, paris) {
  await auckland.play(">>v.")
  const circle = range(0, 63).map(at => near(5, 3, 43 * Math.cos(at / 10), 43 * Math.sin(at / 10)))
  const ring = await markColor(auckland, "your ring", circle)

  // Paris has eight columns, and its curb begins 50 units from the middle of the last.
  await paris.play("..")
  const diagonals = range(-12, 13).flatMap(at => [at, -at].map(down => near(8, 3, 50 + at, down)))
  const cross = await markColor(paris, "Robin's cross", diagonals)

  const difference = Math.hypot(...ring.map((it, channel) => it - cross[channel]))
  assert.ok(difference >= 80, `your ring (${ring}) and Robin's cross (${cross}) look alike`)
}

await withChromium(async open => {
  await checkWhoIsLit(await open("/?city=auckland"))
  await checkHatNumbers(await open("/?city=san_francisco"))
  await checkForecast(await open("/?city=auckland"), await open("/?city=paris"))
})
