#!/usr/bin/env node
// Picks a height's date in one step, as a phone's picker does, after the device has slept.
import { deepEqual } from "node:assert/strict"
import { bigFamily, today } from "./support/family.mjs"
import { withPhone } from "./support/phone.mjs"

function enter(selector, text) {
  const field = document.querySelector(selector)
  field.focus()
  field.value = text
  field.dispatchEvent(new Event("input", { bubbles: true }))
  field.dispatchEvent(new Event("change", { bubbles: true }))
}

await withPhone(today, async phone => {
  for (const picked of ["2027-01-08", null]) {
    await phone.open("/family/5", bigFamily({ tops: 0 }))

    // No timer runs while it sleeps.
    await phone.run(() => {
      const now = Date.now
      Date.now = () => now() + 24 * 60 * 60_000
    })
    if (picked) await phone.run(enter, ".entry [type=date]", picked)
    await phone.run(enter, ".entry [inputmode=decimal]", "100")
    const [button] = await phone.aimAt("Record")
    await phone.tap([button, 0])
    const [, child] = (await phone.saved()).children[4]
    deepEqual(child.heights, [{ on: picked ?? "2027-01-10", millimeters: 1000 }])
  }
})
