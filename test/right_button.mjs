#!/usr/bin/env node
// A page test's right button can only be pressed in the middle of an element.
import assert from "node:assert/strict"
import { test } from "./support/chromium.mjs"

await test("the left mouse button touches a wall, and the right one doesn't", async openTab => {
  const tab = await openTab()
  await tab.visit("/?town=21")

  // Or else a slow machine could see the town move on by itself.
  await tab.click("Pause")
  const northTowersEastFace = await tab.run(() => {
    const { x, y, width } = document.querySelector("#mosque").getBoundingClientRect()
    return { x: x + 703 * width / 900, y: y + 347 * width / 900 }
  })

  for (const [button, wall] of [["right", "south tower"], ["left", "north tower"]]) {
    await tab.clickAt(northTowersEastFace, button)
    assert.match(await tab.says("#whereabouts"), new RegExp(`on the ${wall}, .* facing east`))
    assert.equal((await tab.says("[aria-current=true]")).trim(), wall)
  }
})
