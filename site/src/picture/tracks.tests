import ../rules/samples { line }

test "the badges of lines that run side by side keep apart, each on its own line" {
  rolls = [100, 105, 110].map(y => Roll { line: line(0, y, 720, y), barks: 0 })
  expect place_badges(rolls).map(spot => spot.placement())
    == ["translate(747 100)", "translate(-27 105)", "translate(710 110)"]
}
