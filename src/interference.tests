import ./pictures { ridge_of }
import ./settings { Settings }

const usual = Settings.standard(1.0, 0.0)

// Returns a line with a | for each channel that's taken for a transmitter.
fn transmitters_in(picture: [Text], has_stood_still: Bool = false) -> Text {
  var ridge = ridge_of(picture)
  if has_stood_still { ridge.mark_standing(usual.gap_rows) }
  var is_masked = List.filled(picture[0].size, false)
  mask_transmitters(ridge, edit is_masked, usual, (_, _) => true)
  for onset in find_onsets(ridge, (_, _) => 30.0, usual) { is_masked[onset.channel] = true }
  is_masked.map(masked => if masked { "|" } else { "." }).join("")
}

test "a narrow line that outlasts its neighbors is a transmitter" {
  expect transmitters_in(["#########"] + List.filled(8, "...##....")) == "...||...."
  expect transmitters_in(["#########"] + List.filled(8, "#........")) == "|........"
}

test "a burst that lingers at its low end has no transmitter" {
  expect transmitters_in(List.filled_by(45, row => ".".repeat(row / 5) + "#".repeat(9 - row / 5)))
    == "........."
}

test "one faint channel doesn't make a transmitter of a ridge's end" {
  expect transmitters_in(["...########"] + List.filled(11, "...###.####")) == "..........."
}

test "a wide band is a transmitter only if the ridge stood still" {
  picture: List<Text> = ["#########"] + List.filled(8, "..#####..")
  expect transmitters_in(picture) == "........."
  expect transmitters_in(picture, has_stood_still: true) == "..|||||.."
}

test "bursts that only a transmitter joined come apart, and each still crosses it" {
  burst: List<Text> = ["###..", "..###"]
  whole = ridge_of(burst + List.filled(5, "..#..") + burst).ended(:cut_short)
  pieces = retrace(whole, [false, false, true, false, false], [], [], 1, usual)
  expect pieces.map(piece => (piece.area.first_row, piece.area.last_row)) == [(0, 1), (7, 8)]
  expect pieces.map(piece => piece.ending) == [:faded, :cut_short]
}

test "what stands still hides a channel from the start, unless something strong came well before" {
  (earlier_rows, height, later_rows, onset_row) =
    each((3, 9.0, 90, 6), (2, 9.0, 90, 0), (3, 8.0, 90, 0), (3, 9.0, 80, 0))
  var ridge = ridge_of(
    List.filled(earlier_rows, "#")
      + List.filled(6 - earlier_rows, ".")
      + List.filled(later_rows, "#")
  )

  ridge.mark_standing(usual.gap_rows)
  expect find_onsets(ridge, (_, _) => height, usual) == [Onset { channel: 0, row: Size(onset_row) }]
}
