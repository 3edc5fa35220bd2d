#!/usr/bin/env node
// A scrollbar that comes or goes doesn't move the yard under a drag.
import assert from "node:assert/strict"
import { setTimeout as sleep } from "node:timers/promises"
import { withChromium } from "./chromium.js"

// A mouse that aims in inches, but stays where it is on the screen if the yard moves under a drag.
class Player {
  constructor(tab) { this.tab = tab }

  async read(expression) {
    const { result } = await this.tab.send("Runtime.evaluate", { expression, returnByValue: true })
    return result.value
  }

  async waitFor(selector) {
    for (let tries = 0; !await this.read(`!!document.querySelector("${selector}")`); tries++) {
      assert(tries < 600, `${selector} never showed`)
      await sleep(50)
    }
  }

  box(selector) { return this.read(`document.querySelector("${selector}").getBoundingClientRect().toJSON()`) }

  attributes(selector, ...names) {
    const element = `document.querySelector("${selector}")`
    return this.read(`${JSON.stringify(names)}.map(name => ${element}.getAttribute(name)).join(" ")`)
  }

  mouse(type, [x, y]) {
    const scale = this.picture.width / 816
    const spot = { x: this.picture.x + (x + 48) * scale, y: this.picture.y + (y + 48) * scale }
    return this.tab.send("Input.dispatchMouseEvent", { type, ...spot, button: "left", clickCount: 1 })
  }

  async press(point) {
    this.picture = await this.box("#yard")
    await this.mouse("mousePressed", point)
  }

  async release(point) {
    await this.mouse("mouseMoved", point)
    await this.mouse("mouseReleased", point)
  }

  async drag(from, to) {
    await this.press(from)
    await this.release(to)
  }

  pickUp(tool) { return this.read(`document.querySelectorAll("[role=tab]")[${tool}].click()`) }
}

const mark = 1
const counted = roll => `#roll-${roll - 1}`

await withChromium(async open => {
  async function play(address, width, height, steps) {
    const player = new Player(await open(address, width, height))
    await player.waitFor("#yard")
    await steps(player)
    await player.tab.close()
  }

  await play("/", 1280, 600, async player => {
    await player.drag([100, 550], [400, 550])
    await player.press([275, 450])
    await player.waitFor(counted(1))
    await player.release([275, 550])
    await player.waitFor(counted(2))
    assert.equal(await player.attributes(":nth-child(2 of .track)", "x1", "y1", "x2", "y2"), "275 0 275 600")
    assert.equal(await player.attributes(counted(2), "class"), "rolled barks-0")
  })

  await play("/?street=mastiff&house=1", 1280, 600, async player => {
    await player.drag([100, 100], [400, 100])
    await player.waitFor(counted(1))
    await player.pickUp(mark)
    await player.drag([300, 250], [400, 250])
    await player.waitFor(".ring")
    assert.equal(await player.attributes(".ring .rim", "r"), "100")
  })

  // The panel is made far too tall for the window and then far too short, which covers whatever a
  // tool might put in it. In some of these windows, a scrollbar would change the yard's size too.
  for (const [width, height] of [[1280, 600], [1920, 1080], [950, 800], [700, 500], [500, 900]]) {
    await play("/", width, height, async player => {
      await player.press([360, 300])
      for (const size of ["300vh", "0"]) {
        await player.read(`document.querySelector("aside").style = "overflow: hidden; height: ${size}"`)
        assert.deepEqual(await player.box("#yard"), player.picture)
      }
    })
  }
})
