// Returns a character for each elevation: # if it's dark, and . if it's light.
fn follow(on: Elevation, off: Elevation, elevations: [Elevation]) -> Text {
  var photocell = Photocell(Thresholds { on, off }, elevations[0]), states = ""
  for elevation in elevations {
    photocell.see(elevation)
    states.add(if photocell.is_dark { "#" } else { "." })
  }

  states
}

test "with one threshold, it's dark whenever the sun is below it" {
  expect follow(-4.0, -4.0, [0.0, -4.0, -4.1, -20.0, -4.1, -4.0, 0.0]) == "..###.."
}

test "dusk goes by one threshold and dawn by the other, whichever is higher" {
  expect follow(-6.0, -2.0, [0.0, -4.0, -8.0, -4.0, 0.0]) == "..##."
  expect follow(-2.0, -6.0, [0.0, -4.0, -8.0, -4.0, 0.0]) == ".##.."
}

test "a sun that turns back short of the threshold for dawn or dusk switches nothing" {
  expect follow(-6.0, -2.0, [-8.0, -4.0, -3.0, -4.0, -8.0]) == "#####"
  expect follow(-6.0, -2.0, [0.0, -4.0, -5.0, -4.0, 0.0]) == "....."
}

test "a sun that turns back after dawn or dusk switches back at the same threshold" {
  expect follow(-2.0, -6.0, [-8.0, -4.0, -3.0, -4.0, -8.0]) == "#...#"
  expect follow(-2.0, -6.0, [0.0, -4.0, -5.0, -4.0, 0.0]) == ".###."
}

test "both thresholds may be crossed in one step" {
  expect follow(-4.0, -4.01, [0.0, -8.0, 0.0]) == ".#."
  expect follow(-4.01, -4.0, [0.0, -8.0, 0.0]) == ".#."
}
