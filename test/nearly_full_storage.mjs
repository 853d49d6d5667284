#!/usr/bin/env node
// A page test's storage is either full or not. A real one can have room to overwrite a text, and
// none to copy it.
import assert from "node:assert/strict"
import { setTimeout as sleep } from "node:timers/promises"
import { test } from "./support/chromium.mjs"

await test("what can't be read stays in place until there's room to set it aside", async openTab => {
  const tab = await openTab()
  const stored = () => tab.run(() => [localStorage.getItem("town"), localStorage.getItem("town.unread")])
  const damaged = "Djenné ".repeat(3000)
  await tab.visit("/?town=21")
  await tab.run(text => {
    localStorage.setItem("town", text)
    for (let size = 1 << 22; size >= 1; size >>= 1) {
      try { localStorage.setItem(`filler ${size}`, "x".repeat(size)) } catch {}
    }
  }, damaged)

  await tab.visit("/")
  await tab.click("Begin again from bare brick")
  await tab.comesToSay("dialog", "Begin with another town?")
  await tab.click("Begin")
  await tab.comesToSay("#account", "The brick is waiting")
  await sleep(1500)
  assert.ok((await stored())[0] === damaged, "the text was written over")
  assert.match(await tab.says("#keeping"), /This town isn’t being kept/)

  await tab.run(() => localStorage.removeItem(`filler ${1 << 22}`))
  await tab.comesToSay("#keeping", "This browser is keeping this town")
  assert.ok((await stored())[1] === damaged, "the text wasn't set aside")
})
