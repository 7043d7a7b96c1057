#!/usr/bin/env node
// Taps the built page while it's busy, as happens on a slow phone with a big register.
import { deepEqual } from "node:assert/strict"
import { setTimeout as sleep } from "node:timers/promises"
import { bigFamily, today } from "./support/family.mjs"
import { withPhone } from "./support/phone.mjs"

const lists = [["/", bigFamily()], ["/gatherings/1", bigFamily({ hasLunch: true })]]

await withPhone(today, async phone => {
  const handedOver = async () => (await phone.saved()).handovers.map(it => it.item_name)

  // A double tap records one handover, and a later tap in the same place records the next.
  for (const [address, family] of lists) {
    await phone.open(address, family)
    const [button] = await phone.aimAt("Check off Top 41")
    await phone.slowDown(6)
    await phone.tap([button, 0], [button, 200])
    deepEqual(await handedOver(), ["Top 41"])
    await sleep(2000)
    await phone.tap([button, 0])
    deepEqual(await handedOver(), ["Top 41", "Top 42"])
  }
})
