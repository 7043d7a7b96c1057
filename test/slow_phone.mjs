#!/usr/bin/env node
// Taps the built page while it's busy, as happens on a slow phone with a big register. Whatever a
// tap does has to be what was under the finger when it came down.
import { setTimeout as sleep } from "node:timers/promises"
import { bigFamily, today } from "./support/family.mjs"
import { withPhone } from "./support/phone.mjs"

function expect(what, found, wanted) {
  if (JSON.stringify(found) === JSON.stringify(wanted)) return
  console.error(`${what}: found ${JSON.stringify(found)}, and wanted ${JSON.stringify(wanted)}`)
  process.exitCode = 1
}

const lists = tops => [
  ["/", bigFamily({ tops })],
  ["/gatherings/1", bigFamily({ tops, hasLunch: true })],
]

const handedOver = async phone => (await phone.saved()).handovers.map(it => it.item_name)

const labelsOf = (phone, selector) => phone.run(
  selector => [...document.querySelectorAll(selector)].map(button => button.ariaLabel),
  selector,
)

const itemOf = label => label.replace("Check off ", "")

async function doubleTapAmongHundreds(phone) {
  for (const [address, family] of lists(300)) {
    await phone.open(address, family)
    const [button] = await phone.aimAt("Check off Top 41")
    await phone.slowDown(6)
    await phone.tap([button, 0], [button, 200])
    expect(`A double tap at ${address}`, await handedOver(phone), ["Top 41"])
    await sleep(2000)
    await phone.tap([button, 0])
    expect(`A later tap at ${address}`, await handedOver(phone), ["Top 41", "Top 42"])
  }
}

// The page answers before the second tap, just before it, or long after it.
async function tapTwiceInOnePlace(phone) {
  for (const [address, family] of lists(30)) {
    for (const [stall, apart] of [[0, 200], [150, 300], [600, 120], [600, 700], [1200, 900]]) {
      await phone.open(address, family)
      const [, label] = await labelsOf(phone, ".move button")
      const [button] = await phone.aimAt(label)
      await phone.stall(stall)
      await phone.tap([button, 0], [button, apart])
      const what = `Taps ${apart} ms apart at ${address}, with a stall of ${stall} ms`
      expect(what, await handedOver(phone), [itemOf(label)])
    }
  }
}

async function tapTwoLines(phone) {
  for (const [address, family] of lists(30)) {
    await phone.open(address, family)
    const labels = await labelsOf(phone, ".move button")
    const items = labels.map(itemOf)

    // The first line stays where it is.
    const [second, first] = await phone.aimAt(labels[1], labels[0])
    await phone.stall(700)
    await phone.tap([second, 0], [first, 300])
    expect(`The line above at ${address}`, await handedOver(phone), [items[1], items[0]])

    // The third takes the second's place.
    await phone.open(address, family)
    await phone.aimAt(labels[1])
    await phone.stall(700)
    await phone.tap([first, 0], [second, 300])
    expect(`The line below at ${address}`, await handedOver(phone), [items[0]])

    // Once that has been seen, there's no need to wait.
    await phone.tap([second, 0])
    expect(`A line that has moved at ${address}`, await handedOver(phone), [items[0], items[2]])
  }
}

async function doubleTap(phone, label) {
  const [button] = await phone.aimAt(label)
  await phone.stall(700)
  await phone.tap([button, 0], [button, 200])
}

// On a tablet the errands scroll, so the lines above the last one come down when it goes.
async function doubleTapTheLastLine(phone) {
  await phone.resize(1000, 700)
  await phone.open("/", bigFamily({ tops: 30 }))
  const label = (await labelsOf(phone, ".move button")).at(-1)
  await sleep(1000)  // By now none of the lines is new.
  await doubleTap(phone, label)
  expect("The last line", await handedOver(phone), [itemOf(label)])
  await phone.resize(375, 700)
}

// Each of these presses also puts another button in its own place.
async function doubleTapElsewhere(phone) {
  const measured = bigFamily({ tops: 30 })
  measured.children[0][1].heights = [
    { on: "2026-01-09", millimeters: 1190 },
    { on: "2026-06-01", millimeters: 1210 },
  ]
  await phone.open("/family/1", measured)
  await doubleTap(phone, "Remove the height from Jun 1, 2026")
  expect("Heights left", (await phone.saved()).children[0][1].heights.length, 1)

  // The eldest is too tall for both, and the errands come after the broken promises.
  const wishes = [1, 2].map(item => ({ item, child: 1, answer: "promised" }))
  await phone.open("/", { ...bigFamily({ tops: 30 }), wishes })
  await doubleTap(phone, "Withdraw the promise of Top 1 to Child 1")
  expect("Promises left", (await phone.saved()).wishes.length, 1)
  await phone.open("/", { ...bigFamily({ tops: 30 }), wishes: wishes.slice(1) })
  await doubleTap(phone, "Withdraw the promise of Top 2 to Child 1")
  expect("Handovers after Withdraw", await handedOver(phone), [])

  // Another tab has added the second top, and this one only hears of it at the press.
  const [before, after] = [1, 2].map(tops => {
    const family = { ...bigFamily({ tops }), children: [] }
    return { ...family, households: family.households.slice(-1) }
  })
  await phone.open("/clothes/clear-out", before)
  await phone.store(after)
  await doubleTap(phone, "Give these away")
  expect("Given away", await handedOver(phone), ["Top 1"])
}

await withPhone(today, async phone => {
  await doubleTapAmongHundreds(phone)
  await tapTwiceInOnePlace(phone)
  await tapTwoLines(phone)
  await doubleTapTheLastLine(phone)
  await doubleTapElsewhere(phone)
})
