#!/usr/bin/env node
// Which of a mouse's buttons work the tools. A page test can't right-click a chosen spot.
import assert from "node:assert/strict"
import { test } from "node:test"
import { typeWord } from "./lib/album.mjs"
import { inNewBrowser } from "./lib/chromium.mjs"

// What the canvas shows in a part of the window, after a few more frames.
async function pixelsIn(tab, left, top, width, height) {
  await tab.run(() => {
    window.framesLeft = 10
    const count = () => { if (--window.framesLeft > 0) requestAnimationFrame(count) }
    requestAnimationFrame(count)
  })

  await tab.until(() => window.framesLeft === 0)
  return tab.run((x, y, across, down) => {
    const canvas = document.querySelector("canvas"), box = canvas.getBoundingClientRect()
    return [...canvas.getContext("2d").getImageData(x - box.left, y - box.top, across, down).data]
  }, left, top, width, height)
}

// An unloaded letter is black inside, so any light there is the edge of a cut.
const hasNotch = async tab => (await pixelsIn(tab, 765, 410, 25, 20)).some((level, i) => i % 4 === 1 && level > 40)

async function click(tab, button) {
  for (const type of ["mousePressed", "mouseReleased"]) {
    await tab.send("Input.dispatchMouseEvent", { type, button, x: 775, y: 420, clickCount: 1 })
  }
}

test("the right button changes nothing, where the left one cuts a notch", () => inNewBrowser(async tab => {
  await tab.type("input[max='100']", "0")
  await typeWord(tab, "HI")
  await tab.click("Snip")
  const word = () => pixelsIn(tab, 450, 200, 380, 290), before = await word()
  await click(tab, "right")
  assert(`${await word()}` === `${before}`, "the word has changed")
  assert(!await hasNotch(tab))
  await click(tab, "left")
  assert(await hasNotch(tab))
}))
