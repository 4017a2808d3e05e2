#!/usr/bin/env node
// A browser wipes every canvas when it resets its graphics, as it does after a driver's fault.
import assert from "node:assert/strict"
import { becomesTrue, wedding, withTab } from "./lib/chromium.mjs"

const canvasesOnGpu = [
  "--enable-gpu",
  "--use-angle=swiftshader",
  "--ignore-gpu-blocklist",
  "--enable-unsafe-swiftshader",
  "--enable-gpu-rasterization",
]

// Each canvas of the page, as its pixels' levels at 48 by 36.
const pictures = tab => tab.run(() => [...document.querySelectorAll("canvas")].map(canvas => {
  const pen = new OffscreenCanvas(48, 36).getContext("2d")
  pen.imageSmoothingQuality = "high"
  pen.drawImage(canvas, 0, 0, 48, 36)
  return [...pen.getImageData(0, 0, 48, 36).data]
}))

// Which of the canvases don't look as they did.
async function changed(tab, before) {
  const after = await pictures(tab)
  return [...before.keys()].filter(i => before[i].some((level, at) => level != after[i][at]))
}

async function reset(tab) {
  await tab.run(() => {
    window.isWiped = false
    addEventListener("contextlost", () => isWiped = true, true)
  })

  await tab.toBrowser("Browser.crashGpuProcess")
  assert(await becomesTrue(() => tab.run(() => isWiped)), "the reset wiped no canvas")
}

async function expectToComeBack(tab, count) {
  const before = await pictures(tab)
  assert.equal(before.filter(levels => levels.some(level => level > 0)).length, count)
  await reset(tab)
  await becomesTrue(async () => (await changed(tab, before)).length == 0)
  assert.deepEqual(await changed(tab, before), [], "these canvases haven't come back")
}

await withTab(canvasesOnGpu, async tab => {
  await tab.visit(wedding)
  await expectToComeBack(tab, 13)
})

await withTab(canvasesOnGpu, async tab => {
  await tab.visit("/")
  for (const control of ["Shorter", "Shorter", "Shorter", "Let a blink pass", "Let a blink pass"]) await tab.click(control)
  await expectToComeBack(tab, 4)
})

// Whatever the reader is doing at the time, and at a second reset too, every canvas on the page ends up
// as a reload would draw it.
for (const moves of [["Let 0.5 seconds pass"], ["Hum the old waltz"], ["Start over", "Throw it away"]]) {
  await withTab(canvasesOnGpu, async tab => {
    await tab.visit("/")
    await tab.click("Let 0.5 seconds pass")
    await reset(tab)
    for (const move of moves) await tab.click(move)
    assert(await becomesTrue(() => tab.run(() =>
      [...document.querySelectorAll("canvas")].every(canvas => !canvas.getContext("2d").isContextLost()))))
    const after = await pictures(tab)
    await expectToComeBack(tab, after.length)
    await tab.visit("/")
    assert.deepEqual(await changed(tab, after), [], `these canvases are stale after ${moves}`)
  })
}
