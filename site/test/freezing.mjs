#!/usr/bin/env node
// From a press of Freeze until the browser has kept the picture.
import assert from "node:assert/strict"
import { test } from "node:test"
import { expectThaw, pictures, picturesAfterReload, reloadOnSight, typeWord } from "./lib/album.mjs"
import { inNewBrowser } from "./lib/chromium.mjs"
import { settleWrite, stallWrites, untilStalled } from "./lib/disk.mjs"

const says = (tab, words) => tab.run(text => document.body.innerText.includes(text), words)

test("a picture outlasts a reload at the very moment that it's in the album", () => inNewBrowser(reloadOnSight))

// A picture and its table are two writes. The reload cuts short any that isn't listed.
const histories = [
  [], ["kept"], ["refused"], ["kept", "kept"], ["kept", "refused"], ["refused", "kept"], ["refused", "refused"],
]

for (const fates of histories) {
  test(`a picture that's been seen stays with its table, or has a warning: [${fates}]`, () => inNewBrowser(async tab => {
    await stallWrites(tab)
    await typeWord(tab, "I")
    await tab.click("Freeze")
    for (const fate of fates) await settleWrite(tab, fate)
    if (fates.length < 2) await untilStalled(tab)
    else await tab.until(() => document.querySelector(".album button"))

    const seen = await pictures(tab), isWarned = await says(tab, "before you leave")
    assert.equal(isWarned, fates.length === 2 && fates.includes("refused"))
    assert.equal(await says(tab, "Freezing…"), fates.length < 2)
    if (isWarned) return expectThaw(tab, "Picture 1: I")

    const back = await picturesAfterReload(tab, () => tab.send("Page.reload"))
    for (const picture of back) await expectThaw(tab, picture)
    assert.deepEqual(seen.filter(picture => !back.includes(picture)), [], "these were lost")
  }))
}

const boxOf = (tab, selector) => tab.run(chosen => document.querySelector(chosen).getBoundingClientRect().toJSON(), selector)

for (const [width, height] of [[390, 800], [1280, 800]]) {
  test(`"Freezing…" shows until two pictures are kept, and takes no room at ${width} by ${height}`, () => inNewBrowser(async tab => {
    await tab.resize(width, height)
    await stallWrites(tab)
    const table = await boxOf(tab, "canvas")
    assert(!await says(tab, "Freezing…"))
    for (const word of ["I", "O"]) {
      await typeWord(tab, word)
      await tab.click("Freeze")
      assert(await says(tab, "Freezing…"))
    }

    await typeWord(tab, "X")
    for (let write = 0; write < 4; write++) {
      await untilStalled(tab)
      const words = await boxOf(tab, ".freezing")
      assert(await says(tab, "Freezing…"))
      assert(words.left >= 0 && words.right <= width && words.top >= 0 && words.bottom <= height)
      assert.deepEqual(await boxOf(tab, "canvas"), table)
      await settleWrite(tab, "kept")
    }

    await tab.until(() => !document.body.innerText.includes("Freezing…"))
    const both = ["Picture 2: O", "Picture 1: I"]
    assert.deepEqual(await pictures(tab), both)
    assert.deepEqual(await boxOf(tab, "canvas"), table)
    assert.deepEqual(await picturesAfterReload(tab, () => tab.send("Page.reload")), both)
    for (const picture of both) await expectThaw(tab, picture)
  }))
}
