#!/usr/bin/env node
// Chromium gives a tab that was held up its waiting clicks before the news of what others stored.
import assert from "node:assert/strict"
import { setTimeout as sleep } from "node:timers/promises"
import { test } from "./support/chromium.mjs"

await test("a click in a tab that hung while it was overtaken doesn't lose the kept town", async openTab => {
  const [hung, other] = [await openTab(), await openTab()]
  await hung.visit("/")
  await hung.comesToSay("#year", "Year 13")
  await sleep(1500)
  await hung.run(() => void setTimeout(() => {
    for (const end = Date.now() + 120_000; !document.cookie && Date.now() < end;);
  }))

  await other.visit("/")
  await other.click("Let ten years pass")
  await other.comesToSay("#year", "Year 23")
  await other.visit("/?town=21")
  const click = hung.clickAt({ x: 100, y: 30 })
  await sleep(500)
  await other.run(() => { document.cookie = "released=yes" })
  await click

  await sleep(2000)
  assert.equal(await other.run(() => JSON.parse(localStorage.town).bookmark.town.season.year), 23)
  await hung.comesToSay("main", "Bring it here")
})
