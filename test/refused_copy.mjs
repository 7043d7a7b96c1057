#!/usr/bin/env node
// Copies a gathering's lists in a browser that refuses to, as a page test's browser never does.
import { deepEqual } from "node:assert/strict"
import { bigFamily, today } from "./support/family.mjs"
import { withPhone } from "./support/phone.mjs"

function refuseToCopy() {
  navigator.clipboard.writeText = () => Promise.reject(new DOMException("", "NotAllowedError"))
}

await withPhone(today, async phone => {
  const lunch = { id: 1, name: "Lunch", on: "2027-01-16", guests: [2, 3] }
  const family = bigFamily({ tops: 0 })
  await phone.open("/gatherings/1", {
    ...family, children: family.children.slice(0, 1), gatherings: [[lunch.id, lunch]],
  })
  await phone.run(refuseToCopy)
  const [button] = await phone.aimAt("Copy for the chat")
  await phone.tap([button, 0])
  const lines = await phone.run(() => document.body.innerText.split("\n"))
  deepEqual([...new Set(lines.filter(line => /copy it|Copied/.test(line)))], [
    "This browser wouldn’t copy it.",
  ])
})
