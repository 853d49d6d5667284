#!/usr/bin/env node
// The browser's back/forward cache brings a page back just as it was left, without loading it.
import assert from "node:assert/strict"
import { setTimeout as sleep } from "node:timers/promises"
import { elsewhere, test } from "./support/chromium.mjs"

const plain = "/"

// Goes to another site, and leaves a mark by which the page tells that it came out of the cache.
async function leave(tab) {
  await tab.run(() => addEventListener("pageshow", () => { document.cookie = "cached=yes" }))
  await tab.visit(elsewhere)
}

async function expectWasCached(tab) {
  assert.equal(await tab.run(() => document.cookie), "cached=yes", "the back/forward cache is off")
  await tab.run(() => { document.cookie = "cached=; max-age=0" })
}

async function passDecades(tab, count, year) {
  for (let pressed = 0; pressed < count; pressed++) await tab.click("Let ten years pass")
  await tab.comesToSay("#year", `Year ${year}`)
}

await test("Back and Forward show the kept town, and lose none of it", async openTab => {
  const tab = await openTab()
  await tab.visit(plain)
  await leave(tab)
  await tab.visit(plain)
  await tab.click("west wall")
  await passDecades(tab, 5, 63)

  await tab.go(-1)
  await tab.go(-1)
  await tab.comesToSay("#year", "Year 63")
  await expectWasCached(tab)
  assert.match(await tab.says("#whereabouts"), /west wall/)
  assert.doesNotMatch(await tab.says("main"), /Bring it here/)

  await tab.click("Pause")
  await tab.reload()
  assert.equal(await tab.says("#year"), "Year 63")
  while (await tab.says("#coat") !== "The coat of year 13") await tab.click("Newer coat")
  assert.match(await tab.says("#visitor"), /You called the town/)

  await passDecades(tab, 1, 73)
  await tab.go(1)
  await tab.go(1)
  await tab.comesToSay("#year", "Year 73")
})

await test("Back takes up the kept town from another tab, even in a page that was overtaken", async openTab => {
  const [first, second] = [await openTab(), await openTab()]
  await first.visit(plain)
  await second.visit(plain)
  await first.comesToSay("main", "Bring it here")
  await leave(first)
  await passDecades(second, 1, 23)

  await first.go(-1)
  await first.comesToSay("#year", "Year 23")
  await expectWasCached(first)
  await second.comesToSay("main", "Bring it here")
})

await test("Back leaves a town as it was if it's numbered, or the browser hasn't got it", async openTab => {
  const tab = await openTab()
  for (const [address, mishap] of [
    ["/?town=21", () => {}],
    [plain, () => localStorage.clear()],
    [plain, () => { Storage.prototype.setItem = () => { throw new Error("full") } }],
  ]) {
    await tab.visit(address)
    await tab.click("Next year")
    await tab.comesToSay("#year", "Year 14")
    await tab.click("Look back")
    await tab.run(mishap)
    await sleep(2000)
    await leave(tab)
    await tab.go(-1)
    await sleep(1000)
    await expectWasCached(tab)
    assert.equal(await tab.says("#year"), "Year 13, after the rains")
  }
})
