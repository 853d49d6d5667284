// A page test can't turn high contrast on. This does, and measures the window's own pixels: a thing
// stands out where pictures with it and without it differ by 3 to 1.
import assert from "node:assert/strict"
import { test } from "./chromium.mjs"

// This runs in the page.
function addInstruments() {
  const linear = byte => byte <= 10 ? byte / 3294.6 : ((byte / 255 + 0.055) / 1.055) ** 2.4

  function lightIn(pen, { x, y, width, height }) {
    const { data } = pen.getImageData(x, y, Math.ceil(width), Math.ceil(height))
    return Array.from({ length: data.length / 4 }, (_, at) =>
      [0.2126, 0.7152, 0.0722].reduce((sum, weight, part) => sum + weight * linear(data[4 * at + part]), 0.05))
  }

  // Returns the share of each box's pixels that differ by 3 to 1 between two pictures.
  window.sharesThatDiffer = async (pictures, boxes) => {
    const pens = await Promise.all(pictures.map(async picture => {
      const pen = new OffscreenCanvas(innerWidth, innerHeight).getContext("2d", { willReadFrequently: true })
      pen.drawImage(await createImageBitmap(new Blob([Uint8Array.fromBase64(picture)])), 0, 0)
      return pen
    }))
    return boxes.map(box => {
      const [one, other] = pens.map(pen => lightIn(pen, box))
      return one.filter((light, at) => Math.max(light / other[at], other[at] / light) >= 3).length / one.length
    })
  }
}

async function picture(tab) {
  await tab.run(() => Promise.allSettled(document.getAnimations().map(it => it.finished)))
  return (await tab.send("Page.captureScreenshot", { optimizeForSpeed: true })).data
}

// Makes a change to each match in turn, and returns how many of the pixels round it then differ.
async function measure(tab, selector, change) {
  const before = await picture(tab), measures = []
  const count = await tab.run(it => (window.matches = [...document.querySelectorAll(it)]).length, selector)
  assert.ok(count > 0, `there's no ${selector}`)
  for (let at = 0; at < count; at++) {
    const { name, width, height, x, y } = await tab.run(
      at => ({ name: matches[at].outerHTML.slice(0, 120), ...matches[at].getBoundingClientRect().toJSON() }), at)
    await tab.run(change, at, true)
    const box = { x: x - 6, y: y - 6, width: width + 12, height: height + 12 }
    const [share] = await tab.run((...values) => sharesThatDiffer(...values), [before, await picture(tab)], [box])
    measures.push({ name, width, height, pixels: share * box.width * box.height })
    await tab.run(change, at, false)
  }

  return measures
}

const hide = (at, isHidden) => { matches[at].style.visibility = isHidden ? "hidden" : "" }
const focus = (at, isFocused) => isFocused ? matches[at].focus({ focusVisible: true }) : matches[at].blur()

// There has to be at least a line's worth, from one end to the other.
async function faint(tab, selector, change = hide) {
  const measures = await measure(tab, selector, change)
  return measures.filter(it => it.pixels < Math.max(it.width, it.height)).map(it => it.name)
}

// Letters fill a small part of their line. If most of it differs, they sit in a box of another color.
async function badWords(tab, scope) {
  const lines = await tab.run(scope => {
    const lines = [], texts = document.createTreeWalker(document.querySelector(scope), NodeFilter.SHOW_TEXT)
    for (const range = new Range(); texts.nextNode();) {
      if (!/\w\w/.test(texts.currentNode.data)) continue
      range.selectNode(texts.currentNode)
      for (const box of range.getClientRects()) {
        if (box.width > 8) lines.push({ name: texts.currentNode.data, ...box.toJSON() })
      }
    }

    return lines
  }, scope)

  const pictures = [await picture(tab)]
  await tab.run(() => {
    const sheet = new CSSStyleSheet()
    sheet.replaceSync("h1, h2, p, figcaption, button, .seasons { visibility: hidden }")
    document.adoptedStyleSheets.push(sheet)
  })
  pictures.push(await picture(tab))
  await tab.run(() => void document.adoptedStyleSheets.pop())
  const shares = await tab.run((...values) => sharesThatDiffer(...values), pictures, lines)
  return lines.filter((_, at) => !(0.04 < shares[at] && shares[at] < 0.5)).map(line => line.name)
}

async function expectAllToStandOut(tab, scope) {
  await tab.send("Input.dispatchMouseEvent", { type: "mouseMoved", x: 0, y: 0 })
  await tab.run(() => document.activeElement.blur())
  assert.deepEqual({
    words: await badWords(tab, scope),
    controls: await faint(tab, `${scope} :is(:enabled, :enabled svg, .calendar ~ * progress, .today)`),
    focusMarks: await faint(tab, `${scope} :is(:enabled, [tabindex="0"])`, focus),
  }, { words: [], controls: [], focusMarks: [] })
}

async function openInHighContrast(openTab, theme) {
  const tab = await openTab()
  await tab.send("Emulation.setDeviceMetricsOverride", { width: 1366, height: 1100, deviceScaleFactor: 1, mobile: false })
  await tab.send("Emulation.setEmulatedMedia", {
    features: [{ name: "forced-colors", value: "active" }, { name: "prefers-color-scheme", value: theme }],
  })
  await tab.send("Page.enable")
  await tab.send("Page.addScriptToEvaluateOnNewDocument", { source: `(${addInstruments})()` })
  await tab.visit("/?town=21")
  await tab.click("Pause")
  await tab.click("Next year")
  await tab.comesToSay("#year", "Year 14")
  return tab
}

export async function testHighContrast(theme) {
  await test(`the controls and bars stand out in ${theme} high contrast`, async openTab => {
    const tab = await openInHighContrast(openTab, theme)
    assert.deepEqual(await faint(tab, ".turn, .turn svg, section :enabled svg, .seasons, .today, progress"), [])

    const [empty] = await measure(tab, ".walls > :first-child progress", hide)
    await tab.click("Go on")
    await tab.comesToSay("#happening", "middle tower")
    await tab.click("Pause")
    const [full] = await measure(tab, ".walls > :first-child progress", hide)
    assert.ok(full.pixels - empty.pixels >= 3 * full.width, "a full bar looks like an empty one")

    await tab.click("Look back")
    await tab.click("Earlier stop")
    assert.deepEqual(await faint(tab, ".timeline :is(button, svg, input)"), [])
  })

  await test(`every word, control and focus mark stands out in ${theme} high contrast`, async openTab => {
    const tab = await openInHighContrast(openTab, theme)
    await expectAllToStandOut(tab, "main")
    await tab.click("Look back")
    await expectAllToStandOut(tab, "main")
    await tab.click("Begin again from bare brick")
    await tab.comesToSay("dialog", "Begin with another town?")
    await expectAllToStandOut(tab, "dialog")

    await tab.visit("/")
    await (await openTab()).visit("/")
    await tab.comesToSay("main", "Bring it here")
    await expectAllToStandOut(tab, "main")
  })
}
