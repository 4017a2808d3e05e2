#!/usr/bin/env node
// With forced colors, the browser drops the page's backgrounds. This looks at what's left.
import assert from "node:assert/strict"
import { wedding, withTab } from "./lib/chromium.mjs"

async function paint(tab, scheme) {
  // A color that's still fading would make any two pictures differ.
  await tab.run(() => document.styleSheets[0].insertRule("* { transition: none !important }", document.styleSheets[0].cssRules.length))
  await tab.send("Emulation.setEmulatedMedia", {
    features: [
      { name: "forced-colors", value: scheme == "ordinary" ? "none" : "active" },
      { name: "prefers-color-scheme", value: scheme == "dark" ? "dark" : "light" },
    ],
  })
}

// The color on the screen at one point of each match. The point is `x` of the way across it, and `y`
// pixels below its middle.
async function colors(tab, selector, x = 0.5, y = 0) {
  return tab.run(async (png, selector, x, y) => {
    const picture = await createImageBitmap(new Blob([Uint8Array.from(atob(png), byte => byte.charCodeAt())]))
    const pen = new OffscreenCanvas(picture.width, picture.height).getContext("2d")
    pen.drawImage(picture, 0, 0)
    return [...document.querySelectorAll(selector)].map(element => {
      const box = element.getBoundingClientRect()
      return [...pen.getImageData(box.x + x * box.width, box.y + box.height / 2 + y, 1, 1).data.slice(0, 3)]
    })
  }, await tab.screenshot(), selector, x, y)
}

const differ = (one, other) => one.some((level, i) => Math.abs(level - other[i]) > 80)

async function expectTheMarks(tab, scheme) {
  const [paper] = await colors(tab, ".ruler", 0.01)
  const inked = async (...point) => (await colors(tab, ...point)).map(color => differ(color, paper))
  const expectAll = async (isInked, ...point) =>
    assert.deepEqual(new Set(await inked(...point)), new Set([isInked]), `${scheme}: ${point}`)

  // A bar is taller than a dot, and a dot is thicker than the lane's line. One dot's right half is under the aim.
  await expectAll(true, ".cell.chance", 0.25, -6)
  await expectAll(true, ".cell.event", 0.4, -2)

  // These are beyond the stretch that's skipped, which is hatched, and the aim's mark.
  const far = ".lane > .cell:nth-child(n + 9)"
  await expectAll(false, `${far}:not(.chance)`, 0.5, -6)
  await expectAll(false, `${far}:not(.chance, .event)`, 0.5, -2)

  // A dot on a bar has a ring of paper round it.
  const ring = [await inked(`${far}.chance.event`, 0.5, -4), await inked(`${far}.chance.event`, 0.5, -5)]
  assert(ring[0].length > 0 && ring[0].every((isInked, i) => !isInked || !ring[1][i]), `${scheme}: a dot on a bar`)

  await expectAll(true, ".aim", 0.5, 0)
  await expectAll(true, ".pips .spent")
  await expectAll(false, ".pips :not(.spent)")
  await expectAll(true, ".choice:has(:checked)", 0.5, -12)
  await expectAll(false, ".choice:not(:has(:checked))", 0.5, -12)
  await expectAll(true, ".entry:has(:checked)", 0.6)
  await expectAll(false, ".entry:has(+ .entry :checked)", 0.6)
}

// A mark is an element with no words in it, and a state is a checked control or a class that only some
// of a row have. This takes away one of each kind in turn, and lists those whose loss can be seen.
async function visibleMarks(tab) {
  const names = await tab.run(() => {
    const name = element => [element.localName, ...element.classList].join(".")
    window.marks = new Map()
    const add = (element, suffix, toggle) => {
      const key = `${name(element.parentElement)} > ${name(element)}${suffix}`
      if (!marks.has(key)) marks.set(key, { element: element.closest("label") ?? element, toggle })
    }

    for (const element of document.querySelectorAll(".page *")) {
      if (!element.checkVisibility({ opacityProperty: true })) continue
      if (element.textContent == "") {
        add(element, "", isOn => element.style.visibility = isOn ? "" : "hidden")
      }

      if (element.checked) add(element, ":checked", isOn => element.checked = isOn)
      for (const state of element.classList) {
        if (element.parentElement.querySelector(`:scope > ${element.localName}:not(.${state})`)) {
          add(element, ` as ${state}`, isOn => element.classList.toggle(state, isOn))
        }
      }
    }

    return [...marks.keys()]
  })

  const visible = []
  for (const name of names) {
    const box = await tab.run(name => {
      marks.get(name).element.scrollIntoView({ block: "nearest" })
      const { x, y, width, height } = marks.get(name).element.getBoundingClientRect()
      return { x: x + scrollX, y: y + scrollY, width: Math.max(width, 1), height: Math.max(height, 1) }
    }, name)

    const before = await tab.screenshot(box)
    await tab.run(name => void marks.get(name).toggle(false), name)
    if (await tab.screenshot(box) != before) visible.push(name)
    await tab.run(name => void marks.get(name).toggle(true), name)
  }

  return visible
}

async function expectNothingLost(tab) {
  await paint(tab, "ordinary")
  const ordinary = await visibleMarks(tab)
  assert(ordinary.length > 0)
  for (const scheme of ["light", "dark"]) {
    await paint(tab, scheme)
    const forced = await visibleMarks(tab)
    assert.deepEqual(ordinary.filter(name => !forced.includes(name)), [], `these are lost in ${scheme} forced colors`)
  }
}

await withTab([], async tab => {
  await tab.visit("/")
  for (const control of ["Shorter", "Shorter", "Shorter", "Let a blink pass", "Grin for the camera", "The landing"]) {
    await tab.click(control)
  }

  await expectNothingLost(tab)
  await tab.run(() => scrollTo(0, 0))
  await tab.run(() => document.querySelector(".entry:has(:checked)").scrollIntoView({ block: "center", container: "nearest" }))
  for (const scheme of ["light", "dark"]) {
    await paint(tab, scheme)
    await expectTheMarks(tab, scheme)
  }

  await tab.visit(wedding)
  await expectNothingLost(tab)
})
