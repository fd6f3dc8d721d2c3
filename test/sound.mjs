#!/usr/bin/env node
// Listens for each note that the built page starts.
import assert from "node:assert/strict"
import { until, withChromium } from "./chromium.mjs"

const win = ">>v......."
const loss = ".........."

// In semitones above middle C. A tune has each note again an octave lower.
const auldLangSyne = [0, 5, 4, 5, 9, 7, 5, 7, 9, 5, 5, 9, 12, 14]
const withOctaves = pitches => pitches.flatMap(pitch => [pitch, pitch - 12])
const tune = withOctaves(auldLangSyne)
const sigh = withOctaves([0, -1, -2])

function listen() {
  const start = AudioScheduledSourceNode.prototype.start
  window.notes = []
  AudioScheduledSourceNode.prototype.start = function (...args) {
    window.notes.push(Math.round(12 * Math.log2(this.frequency.value / 261.63)))
    start.apply(this, args)
  }
}

const notesOf = tab => tab.run(() => window.notes)

// Gives the notes that had started by then.
const mute = tab =>
  tab.run(() => {
    document.querySelector("[aria-label=Mute]").click()
    return window.notes
  })

await withChromium(async open => {
  const tabs = await Promise.all([open("/"), open("/"), open("/"), open("/"), open("/")])
  for (const tab of tabs) await tab.run(listen)
  const [mutedWinner, mutedLoser, loudLoser, interrupted, loud] = tabs

  for (const [tab, moves] of [[mutedWinner, win], [mutedLoser, loss]]) {
    await mute(tab)
    await tab.play(moves)
    await tab.waitFor(".result")
  }

  await mutedWinner.waitFor(".result.won")
  await loudLoser.play(loss)
  await interrupted.play(win)
  await until(async () => (await notesOf(interrupted)).length > 10)
  const beforeMute = await mute(interrupted)

  // This game comes last, so the others have had time for their tunes once its tune is over.
  for (const [index, move] of [...win].entries()) {
    await loud.play(move)
    const notes = await notesOf(loud)
    assert.equal(notes.slice(0, 10).length, index + 1, "each count has one note")
  }

  await until(async () => (await notesOf(loud)).length >= 10 + tune.length)
  assert.deepEqual((await notesOf(loud)).slice(10), tune)
  assert.deepEqual((await notesOf(loudLoser)).slice(10), sigh, "a loss ends with three falling notes")

  assert.deepEqual(await notesOf(mutedWinner), [], "a muted win is silent")
  assert.deepEqual(await notesOf(mutedLoser), [], "a muted loss is silent")
  assert.deepEqual(await notesOf(interrupted), beforeMute, "Mute stops the tune")
})
