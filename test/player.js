// Plays the built site, for the scripts that need what page tests can't do.
const assert = require("node:assert/strict")
const { setTimeout: sleep } = require("node:timers/promises")
const { withChromium } = require("./chromium.js")

// A mouse that aims in inches, but stays where it is on the screen if the yard moves under a drag.
class Player {
  button = "left"

  constructor(tab) { this.tab = tab }

  async read(expression) {
    const { result } = await this.tab.send("Runtime.evaluate", { expression, returnByValue: true })
    return result.value
  }

  async waitFor(selector) {
    for (let tries = 0; !await this.read(`!!document.querySelector("${selector}")`); tries++) {
      assert(tries < 600, `${selector} never showed`)
      await sleep(50)
    }
  }

  box(selector) { return this.read(`document.querySelector("${selector}").getBoundingClientRect().toJSON()`) }

  attributes(selector, ...names) {
    const element = `document.querySelector("${selector}")`
    return this.read(`${JSON.stringify(names)}.map(name => ${element}.getAttribute(name)).join(" ")`)
  }

  mouse(type, [x, y]) {
    const scale = this.picture.width / 816
    const spot = { x: this.picture.x + (x + 48) * scale, y: this.picture.y + (y + 48) * scale }
    return this.tab.send("Input.dispatchMouseEvent", { type, ...spot, button: this.button, clickCount: 1 })
  }

  async press(point) {
    this.picture = await this.box("#yard")
    await this.mouse("mousePressed", point)
  }

  async release(point) {
    await this.mouse("mouseMoved", point)
    await this.mouse("mouseReleased", point)
  }

  async drag(from, to) {
    await this.press(from)
    await this.release(to)
  }

  pickUp(tool) {
    const index = ["Roll", "Mark", "Walk"].indexOf(tool)
    return this.read(`document.querySelectorAll("[role=tab]")[${index}].click()`)
  }
}

// Runs `games` with a function that plays some steps at an address, in a window of that size.
exports.withPlayer = games => withChromium(open => games(async (address, width, height, steps) => {
  const player = new Player(await open(address, width, height))
  await player.waitFor("#yard")
  await steps(player)
  await player.tab.close()
}))
