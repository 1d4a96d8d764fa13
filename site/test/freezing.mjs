#!/usr/bin/env node
// From a press of Freeze until the browser has kept the picture.
import assert from "node:assert/strict"
import { test } from "node:test"
import { expectThaw, pictures, picturesAfterReload, reloadOnSight, typeWord } from "./lib/album.mjs"
import { inNewBrowser } from "./lib/chromium.mjs"
import { settleWrite, stallWrites, untilStalled } from "./lib/disk.mjs"

const says = (tab, words) => tab.run(text => document.body.innerText.includes(text), words)

test("a picture outlasts a reload at the very moment that it's in the album", () => inNewBrowser(reloadOnSight))

// A picture and its table are two writes. The reload cuts short any that isn't listed.
const histories = [
  [], ["kept"], ["refused"], ["kept", "kept"], ["kept", "refused"], ["refused", "kept"], ["refused", "refused"],
]

for (const fates of histories) {
  test(`a picture that's been seen stays with its table, or has a warning: [${fates}]`, () => inNewBrowser(async tab => {
    await stallWrites(tab)
    await typeWord(tab, "I")
    await tab.click("Freeze")
    for (const fate of fates) await settleWrite(tab, fate)
    if (fates.length < 2) await untilStalled(tab)
    else await tab.until(() => document.querySelector(".album button"))

    const seen = await pictures(tab), isWarned = await says(tab, "before you leave")
    assert.equal(isWarned, fates.length === 2 && fates.includes("refused"))
    if (isWarned) return expectThaw(tab, "Picture 1: I")

    const back = await picturesAfterReload(tab, () => tab.send("Page.reload"))
    for (const picture of back) await expectThaw(tab, picture)
    assert.deepEqual(seen.filter(picture => !back.includes(picture)), [], "these were lost")
  }))
}
