// Helps a script to freeze pictures, and to see what became of them.
import assert from "node:assert/strict"

const wordBox = "[aria-label='Your word']"

export const typeWord = (tab, word) => tab.type(wordBox, word)

export const pictures = tab =>
  tab.run(() => [...document.querySelectorAll(".album button")].map(button => button.ariaLabel))

// Takes steps that reload the page, and returns the pictures that come back. Storage answers in
// turn, so they're all there once a new one has been kept.
export async function picturesAfterReload(tab, steps) {
  await tab.run(() => { window.isOld = true })
  await steps()
  await tab.until(() => !window.isOld && document.querySelector("canvas").width > 300)
  await tab.send("Emulation.setCPUThrottlingRate", { rate: 1 })
  await tab.type("input[max='100']", "0")
  await typeWord(tab, ".")
  await tab.click("Freeze")
  await tab.until(() => document.querySelector(".album [aria-label$='.']"))
  return (await pictures(tab)).filter(picture => !picture.endsWith("."))
}

export async function expectThaw(tab, picture) {
  await typeWord(tab, "")
  await tab.click(picture)
  await tab.until(() => document.querySelector("dialog"))
  await tab.click("Thaw")
  await tab.until(box => document.querySelector(box).value || document.querySelector(".excuse").innerText, wordBox)
  const word = await tab.run(box => document.querySelector(box).value, wordBox)
  assert.equal(word, picture.split(": ")[1], `${picture} doesn't thaw`)
}

// On a processor that's four times slower, reloads at the very moment that a picture is in the album.
export async function reloadOnSight(tab) {
  await tab.send("Emulation.setCPUThrottlingRate", { rate: 4 })
  await typeWord(tab, "Rainbows")
  await tab.click("Spin")
  await tab.run(() => {
    const note = () => {
      const sight = document.body.innerText.includes("Freezing…") ? "freezing" : "done"
      const count = document.querySelectorAll(".album button").length
      sessionStorage.sights = `${sessionStorage.sights ?? ""}${sight} with ${count}; `
      if (count > 0) location.reload()
    }

    new MutationObserver(note).observe(document.querySelector(".workbench"), { childList: true, subtree: true })
  })

  assert.deepEqual(await picturesAfterReload(tab, () => tab.click("Freeze")), ["Picture 1: Rainbows"])
  assert.equal(await tab.run(() => sessionStorage.sights), "freezing with 0; done with 1; ")
  await expectThaw(tab, "Picture 1: Rainbows")
}
