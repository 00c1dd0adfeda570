import ./settings { Settings }

// In a picture, a | marks a masked channel.
fn filtered(picture: [Text], row_seconds: F64 = 1.0) -> List<Text> {
  var filter =
    CrackleFilter.new(1, Settings { ..Settings.standard(row_seconds, 0.0), min_channels: 3 })
  for line in picture {
    filter.push(
      line.bytes.map(b => b != '.'),
      line.bytes.map(b => if b == '.' { 0.0 } else { 9.0 }),
    )
  }

  picture.map(line => {
    is_lit = filter.pop(line.bytes.map(b => b == '|'))
    is_lit.map(is_on => if is_on { "#" } else { "." }).join("")
  })
}

const dark = "........"
const lit = "########"

test "a broad flash of one or two rows is taken out, and a longer one isn't" {
  expect filtered([dark, lit, dark, lit, lit]) == List.filled(5, copy dark)
  expect filtered([dark, lit, lit, lit, dark]) == [dark, lit, lit, lit, dark]
}

test "a flash has to light half of the channels" {
  expect filtered(["###....."]) == ["###....."]
  expect filtered(["##.#...#"]) == [dark]
}

test "masked channels are dark, and don't count toward the half" {
  expect filtered(["###...||"]) == [dark]
  expect filtered(["##||||||"]) == ["##......"]
}

test "a burst survives a crackle that crosses it" {
  expect filtered(["#####...", lit, "#####..."]) == ["#####...", "#####...", "#####..."]
}

test "a flash that comes on at once is taken out if it's over within a second" {
  expect filtered([dark, lit, lit, lit, lit, dark], 0.25) == List.filled(6, copy dark)
  expect filtered([dark, lit, lit, lit, lit, lit, dark], 0.25)[1..6] == List.filled(5, copy lit)
}

test "one that comes on bit by bit isn't" {
  picture: List<Text> = [dark, "###.....", "######..", lit, lit, dark]
  expect filtered(picture, 0.25)[1..5] == picture[1..5]
}

test "a burst is carried through a spark at its own pace" {
  wide = "############"
  before: List<Text> = ["###.........", "###.........", ".###........"]
  after: List<Text> = [".....###....", "......###...", "......###...", "......###..."]
  expect filtered(before + [wide, wide, wide] + after, 0.25)[3..6]
    == ["..###.......", "...###......", "....###....."]
}

test "a spark is taken out at the end of the stream, however many rows a second has" {
  expect filtered([dark, lit, lit, lit], each(0.25, 1e-9)) == List.filled(4, copy dark)
}
