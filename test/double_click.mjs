#!/usr/bin/env node
// A page test's double click takes no time, but a real one can be slow, or be heard late.
import assert from "node:assert/strict"
import { setTimeout as sleep } from "node:timers/promises"
import { visit } from "./chromium.mjs"

const button = ".inscription .link"

await visit(async tab => {
  const point = await tab.point_of(button)
  const request = () => tab.run(button => document.querySelector(button).textContent, button)
  const click = async options => {
    for (const type of ["mousePressed", "mouseReleased"]) {
      await tab.mouse(type, point, { button: "left", ...options })
    }
  }

  await click({ clickCount: 1 })
  await sleep(700)
  await click({ clickCount: 2 })
  assert.equal(await request(), "Tell me the day", "A slow double click should give one nudge.")

  const timestamp = Date.now() / 1000
  await click({ clickCount: 1, timestamp })
  await sleep(700)
  await click({ clickCount: 1, timestamp: timestamp + 0.2 })
  assert.equal(await request(), "Tell me the hour", "A quick press, heard late, should give none.")
})
