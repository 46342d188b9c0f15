#!/usr/bin/env node
// When the browser resets its graphics, it loses each canvas, and later gives it back empty.
import assert from "node:assert/strict"
import { visit } from "./chromium.mjs"

// Only a canvas that the GPU draws can be lost, so this gives the browser one in software.
const flags = [
  "--use-angle=swiftshader",
  "--enable-unsafe-swiftshader",
  "--ignore-gpu-blocklist",
  "--enable-gpu-rasterization",
]

// Keeps every canvas that the page draws on, even one that isn't in the document.
function watch_canvases() {
  window.canvases = new Set()
  window.restored = new Set()
  const get_context = HTMLCanvasElement.prototype.getContext
  HTMLCanvasElement.prototype.getContext = function (...options) {
    canvases.add(this)
    this.addEventListener("contextrestored", () => restored.add(this))
    return get_context.apply(this, options)
  }
}

// The chapel as it shows on the screen, the dials and her save.
async function state_of(tab) {
  await tab.frames(2)
  const { x: width, y: height } = await tab.point_of("canvas.chapel", 1, 1)
  const clip = { x: 0, y: 0, width, height, scale: 1 }
  const { data } = await tab.send("Page.captureScreenshot", { clip })
  return data + await tab.run(() =>
    document.querySelector(".dials").textContent + JSON.stringify(localStorage))
}

await visit(async (tab, command) => {
  const before = await state_of(tab)
  await command("Browser.crashGpuProcess")
  await tab.until(() => restored.size === canvases.size)
  assert(await state_of(tab) === before, "The chapel isn't as it was before the crash.")
}, { flags, before_load: watch_canvases })

// Stands in for the browser, which can't be told which canvases to lose or in what order to give
// them back. Whatever is drawn on a canvas while it's lost is gone, and can't be copied to another.
async function lose_and_restore(positions, meanwhile) {
  const frame = () => new Promise(requestAnimationFrame)
  const lost = positions.map(position => [...canvases][position])
  const pens = CanvasRenderingContext2D.prototype, draw_image = pens.drawImage
  pens.drawImage = function (source, ...place) {
    if (!lost.includes(source)) draw_image.call(this, source, ...place)
  }

  for (const canvas of lost) canvas.dispatchEvent(new Event("contextlost"))
  for (const label of meanwhile) {
    document.querySelector(`[aria-label="${label}"]`).click()
    await frame().then(frame)
  }

  while (lost.length > 0) {
    const canvas = lost.shift()
    canvas.getContext("2d").reset()
    canvas.dispatchEvent(new Event("contextrestored"))
    await frame().then(frame)
  }

  pens.drawImage = draw_image
}

// Each canvas is lost by itself, and with all the others as the last to come back.
await visit(async tab => {
  const before = await state_of(tab)
  const all = await tab.run(() => [...canvases].map((_, position) => position))
  for (const last of all) {
    for (const lost of [[last], [...all.filter(other => other !== last), last]]) {
      for (const meanwhile of [[], ["Two minutes later", "Two minutes earlier"]]) {
        await tab.run(lose_and_restore, lost, meanwhile)
        assert(await state_of(tab) === before, `The chapel changed on losing canvases ${lost}.`)
      }
    }
  }
}, { before_load: watch_canvases })
