#!/usr/bin/env node
// The browser freezes the page on Back, and Forward brings it back as it was.
import assert from "node:assert/strict"
import { setTimeout as sleep } from "node:timers/promises"
import { visit } from "./chromium.mjs"

const day_dial = "[aria-label=Day]", hour_dial = "[aria-label=Hour]"
const second_step = "[aria-label='Walk to the spiral on the second step']"

const pose = tab => tab.attribute(".sight", "transform")
const dials = tab => Promise.all([day_dial, hour_dial].map(dial => tab.attribute(dial, "aria-valuetext")))

async function go(tab, by, address) {
  const { entries, currentIndex } = await tab.send("Page.getNavigationHistory")
  await tab.send("Page.navigateToHistoryEntry", { entryId: entries[currentIndex + by].id })
  await tab.until(address => location.pathname === address, address)
  await tab.frames(1)
}

async function leave_and_return(tab, meanwhile) {
  await tab.run(() => { window.is_same_page = true })
  await go(tab, -1, "/another")
  await meanwhile()
  await go(tab, 1, "/")
  assert(await tab.run(() => window.is_same_page), "The page was loaded afresh, which tests nothing.")
}

async function leave_holding(tab, code) {
  const before = await pose(tab)
  await tab.key("keyDown", code)
  await tab.until(before => document.querySelector(".sight").getAttribute("transform") !== before, before)
  await leave_and_return(tab, () => tab.key("keyUp", code))
}

async function expect_still(tab, milliseconds, after) {
  const before = await pose(tab)
  await sleep(milliseconds)
  await tab.frames(3)
  assert.equal(await pose(tab), before, `She moved by herself after ${after}.`)
}

// Presses a dial's rim at a share of a turn from the bottom.
async function press_rim(tab, dial, share) {
  const angle = 2 * Math.PI * share
  await tab.click(await tab.point_of(dial, 0.5 - 0.43 * Math.sin(angle), 0.5 + 0.43 * Math.cos(angle)))
}

for (const code of ["KeyW", "ArrowLeft"]) {
  await visit(async tab => {
    await leave_holding(tab, code)
    await expect_still(tab, 2000, code)
    await press_rim(tab, day_dial, 83 / 365)
    await press_rim(tab, hour_dial, (14 * 60 + 54) / 1440)
    assert.deepEqual(await dials(tab), ["25 March, Lady Day", "14:54, about Nones"])
    await tab.click(await tab.point_of(second_step))
    await tab.until(stone => document.querySelector(stone).matches(".open"), second_step)
  })
}
