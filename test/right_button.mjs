#!/usr/bin/env node
// A drag with the right mouse button does nothing. Page tests can only click that button.
import assert from "node:assert/strict"
import { withPlayer } from "./player.js"

await withPlayer(async play => {
  const marks = { Roll: ".track", Mark: ".ring", Walk: ".swath[points*=' ']" }
  for (const [tool, mark] of Object.entries(marks)) {
    await play("/", 1280, 800, async player => {
      await player.pickUp(tool)
      player.button = "right"
      await player.drag([100, 200], [300, 200])
      assert.equal(await player.read(`document.querySelectorAll(".pivot, ${mark}").length`), 0)
      assert.equal(await player.read(`localStorage.getItem("logbook")`), null)

      // The same drag does show and save with the left button.
      player.button = "left"
      await player.drag([100, 200], [300, 200])
      await player.waitFor(mark)
      assert.notEqual(await player.read(`localStorage.getItem("logbook")`), null)
    })
  }
})
