import ./pictures { ridge_of }
import ./settings { Settings }

const half_seconds = Settings.standard(0.5, 0.0)

// The first channel is at 100 MHz, and each of the others is `step` from the one before.
fn rate_of(picture: [Text], step: F64 = -2.0) -> F64? {
  frequencies = List.filled_by(picture[0].size, channel => 100.0 + step * F64(channel))
  drift_rate(
    ridge_of(picture),
    (row, channel) => if picture[row][channel] == '#' { 30.0 } else { 0.0 },
    frequencies,
    half_seconds,
    own => own,
  )
}

const diagonal: List<Text> = ["#.....", ".#....", "..#...", "...#..", "....#.", ".....#"]

test "a falling ridge's rate is in MHz a second" {
  expect rate_of(diagonal) == -4.0
  expect rate_of(diagonal.map(line => line.replace(".", "...").replace("#", "###"))) == -12.0
}

test "three instant flashes in a staircase aren't a sweep, but three lingering ones are" {
  expect rate_of(["###......", "...###...", "......###"]) is none
  expect rate_of(["###......", "######...", "#########", "...######", "......###"]) == -12.0
}

test "a flash that only fades from high frequencies to low isn't a sweep" {
  expect rate_of(List.filled_by(18, row => ".".repeat(row / 3) + "#".repeat(6 - row / 3))) is none
}

test "it's the frequency that has to fall, whichever way the channels run" {
  expect rate_of(diagonal.reversed()) is none
  expect rate_of(diagonal, step: 2.0) is none
  expect rate_of(diagonal.reversed(), step: 2.0) == -4.0
}

test "a ridge has to light enough channels, for more than an instant" {
  expect rate_of(diagonal[..5]) is none
  expect rate_of(["#.....", "..#...", "...#..", ".....#"]) is none
  expect rate_of(["####..", "..####"]) is none
}

test "a band that comes on all at once isn't a sweep, even if its edges are ragged" {
  expect rate_of(List.filled(9, "######")) is none
  expect rate_of(["##....", "####.."] + List.filled(20, "######") + ["..####", "....##"]) is none
}

test "two crackles joined by a transmitter aren't a sweep" {
  expect rate_of(["#####....", "....#....", "....#....", "....#....", "....#####"]) is none
}

test "a crackle that touches a slow burst doesn't change its rate" {
  slow = diagonal.flat_map(line => List.filled(20, ".".repeat(12) + line))
  expect rate_of(slow) == -0.2
  expect rate_of(["#".repeat(12) + "......"] + slow) == -0.2
}

test "wide blocks that come on in turn aren't a sweep, since none of them slides" {
  blocks = List.filled_by(3, at => ".".repeat(12 * at) + "#".repeat(12) + ".".repeat(24 - 12 * at))
  expect rate_of(blocks.flat_map(line => List.filled(5, copy line))) is none
}

// Draws a line with one reading in each channel, and a dark row between them.
fn dotted(count: Size) -> List<Text> {
  List
    .filled_by(count, at => ".".repeat(at) + "#" + ".".repeat(count - 1 - at))
    .flat_map(line => [line, ".".repeat(count)])
}

test "a dotted line has to be four times as long as an unbroken one" {
  expect rate_of(dotted(23)) is none
  expect rate_of(dotted(24)) == -2.0
}
