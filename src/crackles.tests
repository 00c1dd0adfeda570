import ./settings { Settings }

// In a picture, a | marks a masked channel.
fn filtered(picture: [Text]) -> List<Text> {
  var filter = CrackleFilter.new(Settings { ..Settings.standard(1.0, 0.0), min_channels: 3 })
  for line in picture { filter.push(line.bytes.map(b => b != '.')) }
  picture.map(line => {
    is_lit = filter.pop(line.bytes.map(b => b == '|'))
    is_lit.map(is_on => if is_on { "#" } else { "." }).join("")
  })
}

const dark = "........"
const lit = "########"

test "a broad flash of one or two rows is taken out, and a longer one isn't" {
  expect filtered([dark, lit, dark, lit, lit]) == List.filled(5, copy dark)
  expect filtered([dark, lit, lit, lit, dark]) == [dark, lit, lit, lit, dark]
}

test "a flash has to light half of the channels" {
  expect filtered(["###....."]) == ["###....."]
  expect filtered(["##.#...#"]) == [dark]
}

test "masked channels are dark, and don't count toward the half" {
  expect filtered(["###...||"]) == [dark]
  expect filtered(["##||||||"]) == ["##......"]
}

test "a burst survives a crackle that crosses it" {
  expect filtered(["#####...", lit, "#####..."]) == ["#####...", "#####...", "#####..."]
}
