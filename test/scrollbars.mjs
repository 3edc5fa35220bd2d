#!/usr/bin/env node
// A scrollbar that comes or goes doesn't move the yard under a drag.
import assert from "node:assert/strict"
import { withPlayer } from "./player.js"

const counted = roll => `#roll-${roll - 1}`

await withPlayer(async play => {
  await play("/", 1280, 600, async player => {
    await player.drag([100, 550], [400, 550])
    await player.press([275, 450])
    await player.waitFor(counted(1))
    await player.release([275, 550])
    await player.waitFor(counted(2))
    assert.equal(await player.attributes(":nth-child(2 of .track)", "x1", "y1", "x2", "y2"), "275 0 275 600")
    assert.equal(await player.attributes(counted(2), "class"), "rolled barks-0")
  })

  await play("/?street=mastiff&house=1", 1280, 600, async player => {
    await player.drag([100, 100], [400, 100])
    await player.waitFor(counted(1))
    await player.pickUp("Mark")
    await player.drag([300, 250], [400, 250])
    await player.waitFor(".ring")
    assert.equal(await player.attributes(".ring .rim", "r"), "100")
  })

  // The panel is made far too tall for the window and then far too short, which covers whatever a
  // tool might put in it. In some of these windows, a scrollbar would change the yard's size too.
  for (const [width, height] of [[1280, 600], [1920, 1080], [950, 800], [700, 500], [500, 900]]) {
    await play("/", width, height, async player => {
      await player.press([360, 300])
      for (const size of ["300vh", "0"]) {
        await player.read(`document.querySelector("aside").style = "overflow: hidden; height: ${size}"`)
        assert.deepEqual(await player.box("#yard"), player.picture)
      }
    })
  }
})
