import random
import ./area { Area }
import ./settings { Settings }

const short = Settings { ..Settings.standard(1.0, 0.0), steady_rows: 8 }

// In a picture, a | in the first line marks a masked channel. Each light is given by its channels.
fn lights_in(picture: [Text], least_rows: Int = 8) -> List<(List<Size>, Bool)> {
  area = Area { first_row: 0, last_row: picture.size - 1, first_channel: 1, last_channel: 2 }
  find(
    area,
    [],
    least_rows,
    (row, channel) => if picture[row][channel] == '#' { 9.0 } else { 0.0 },
    picture[0].bytes.map(b => b == '|'),
    short,
  ).map(light => (light.spells.map(spell => spell.channel), light.is_wide))
}

test "a light is wide if it's on more than six channels side by side" {
  expect lights_in(List.filled(8, ".######..")) == [([1, 2, 3, 4, 5, 6], false)]
  expect lights_in(List.filled(8, "#######..")) == [([0, 1, 2, 3, 4, 5, 6], true)]
  expect lights_in(List.filled(8, "##.######")) == [([0, 1], false)]
}

test "or on more than a tenth of them, if that's more" {
  expect [69, 70, 200, 4096].map(count => widest_transmitter(Size(count))) == [6, 7, 20, 409]
}

test "a mask doesn't cut a light in two" {
  expect lights_in(List.filled(8, "###||####")) == [([0, 1, 2, 5, 6, 7, 8], true)]
}

test "a brief light only counts if it's still on" {
  expect lights_in(List.filled(7, ".#.")).is_empty()
  expect lights_in(List.filled(7, ".#."), least_rows: 7) == [([1], false)]
  expect lights_in(List.filled(7, ".#.") + List.filled(3, "..."), least_rows: 2).is_empty()
}

test "a glow under the threshold is one spell, and noise has none" {
  (glow, count) = each((3.0, 1), (0.0, 0))
  var rng = random.new(each(1..20))
  heights = List.filled_by(600, _ => glow + rng.normal())
  expect find_spells(heights, 90, Settings.standard(0.25, 0.0)).size == count
}

test "a burst that's over before a glow begins isn't part of its spell" {
  heights = List.filled(20, 9.0) + List.filled(3, 0.0) + List.filled(100, 9.0)
  expect find_spells(heights, 90, Settings.standard(1.0, 0.0)) == [(23, 122)]
}
