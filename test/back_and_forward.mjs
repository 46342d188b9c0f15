#!/usr/bin/env node
// The browser freezes the page on Back, and Forward brings it back as it was.
import assert from "node:assert/strict"
import { setTimeout as sleep } from "node:timers/promises"
import { visit } from "./chromium.mjs"

const day_dial = "[aria-label=Day]", hour_dial = "[aria-label=Hour]"
const second_step = "[aria-label='Walk to the spiral on the second step']"

// Any step, turn or tip of her head changes the picture.
const picture = tab => tab.run(() => document.querySelector("canvas.chapel").toDataURL())
const dials = tab =>
  Promise.all([day_dial, hour_dial].map(dial => tab.attribute(dial, "aria-valuetext")))

async function go(tab, by, address) {
  const { entries, currentIndex } = await tab.send("Page.getNavigationHistory")
  await tab.send("Page.navigateToHistoryEntry", { entryId: entries[currentIndex + by].id })
  await tab.until(address => location.pathname === address, address)
  await tab.frames(2)
}

async function leave_and_return(tab, meanwhile) {
  await tab.run(() => { window.is_same_page = true })
  await go(tab, -1, "/another")
  await meanwhile()
  await go(tab, 1, "/")
  assert(await tab.run(() => window.is_same_page), "A page that's loaded afresh tests nothing.")
}

async function leave_holding(tab, code) {
  const before = await picture(tab)
  await tab.key("keyDown", code)
  await tab.until(before => document.querySelector("canvas.chapel").toDataURL() !== before, before)
  await leave_and_return(tab, () => tab.key("keyUp", code))
}

async function expect_still(tab, after, meanwhile = () => {}) {
  const before = await picture(tab)
  await meanwhile()
  await tab.frames(5)
  assert(await picture(tab) === before, `The picture moved by itself after ${after}.`)
}

// Presses a dial's rim at a share of a turn from the bottom.
async function press_rim(tab, dial, share) {
  const angle = 2 * Math.PI * share
  const across = 0.5 - 0.43 * Math.sin(angle), down = 0.5 + 0.43 * Math.cos(angle)
  await tab.click(await tab.point_of(dial, across, down))
}

for (const code of ["KeyW", "ArrowLeft"]) {
  await visit(async tab => {
    await leave_holding(tab, code)
    await expect_still(tab, code, () => sleep(2000))
    await press_rim(tab, day_dial, 83 / 365)
    await press_rim(tab, hour_dial, (14 * 60 + 54) / 1440)
    assert.deepEqual(await dials(tab), ["25 March, Lady Day", "14:54, about Nones"])
    await tab.click(await tab.point_of(second_step))
    await tab.until(stone => document.querySelector(stone).matches(".open"), second_step)
  })
}

// Whatever was under way when she left, nothing is when she returns.
await visit(async tab => {
  for (const target of ["canvas.chapel", day_dial, hour_dial]) {
    for (const pull of [0, 20]) {
      const { x, y } = await tab.point_of(target, 0.1, 0.5)
      await tab.mouse("mousePressed", { x, y })
      if (pull > 0) await tab.mouse("mouseMoved", { x, y: y - pull })
      await leave_and_return(tab, () => tab.mouse("mouseReleased", { x, y }))
      const before = await dials(tab)
      await expect_still(tab, `a drag of ${target}`, () =>
        tab.mouse("mouseMoved", { x: x + 30, y: y + 30 }, {}))
      assert.deepEqual(await dials(tab), before)
    }
  }

  await tab.run(() => document.querySelector("canvas.chapel").focus())
  for (const code of [
    "KeyW", "KeyS", "KeyA", "KeyD", "KeyR", "KeyF",
    "ArrowUp", "ArrowDown", "ArrowLeft", "ArrowRight",
  ]) {
    await leave_holding(tab, code)
    await expect_still(tab, code)
  }

  await tab.click(await tab.point_of(second_step))
  await leave_and_return(tab, () => {})
  await expect_still(tab, "a walk to a stone")
})
