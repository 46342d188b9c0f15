#!/usr/bin/env node
// When the browser resets its graphics, it loses each canvas, and later gives it back empty.
import assert from "node:assert/strict"
import { visit } from "./chromium.mjs"

// Only a canvas that the GPU draws can be lost, so this gives the browser one in software.
const flags = [
  "--use-angle=swiftshader",
  "--enable-unsafe-swiftshader",
  "--ignore-gpu-blocklist",
  "--enable-gpu-rasterization",
]

// Keeps every canvas that the page draws on, even one that isn't in the document.
function watch_canvases() {
  window.canvases = new Set()
  window.restored = new Set()
  const get_context = HTMLCanvasElement.prototype.getContext
  HTMLCanvasElement.prototype.getContext = function (...options) {
    canvases.add(this)
    this.addEventListener("contextrestored", () => restored.add(this))
    return get_context.apply(this, options)
  }
}

// All that she sees, and her save.
async function state_of(tab) {
  await tab.frames(2)
  const { data } = await tab.send("Page.captureScreenshot")
  return data + await tab.run(() => JSON.stringify(localStorage))
}

await visit(async (tab, command) => {
  const before = await state_of(tab)
  await command("Browser.crashGpuProcess")
  await tab.until(() => restored.size === canvases.size)
  assert(await state_of(tab) === before, "The chapel isn't as it was before the crash.")
}, { flags, before_load: watch_canvases })
