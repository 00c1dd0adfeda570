import ./area { Area }
import ./settings { Settings }

const usual = Settings.standard(1.0, 0.0)

// Each burst adds 30 for two rows, and takes a row over every four of the 24 channels. A block is
// its first row, its end and its height, on every channel.
fn trains_in(starts: [Int], blocks: [(Int, Int, F64)] = []) -> List<(Int, Int)> {
  find(
    Area { first_row: 0, last_row: 299, first_channel: 0, last_channel: 23 },
    none,
    (row, channel) => {
      starts.sum(
        start => 30.0 * max(1.0 - (F64(row - start) - F64(channel) / 4.0).abs() / 2.0, 0.0)
      ) + blocks.sum(((first, end, height)) => if first <= row < end { height } else { 0.0 })
    },
    List.filled(24, false),
    List.filled_by(24, channel => 100.0 - F64(channel)),
    usual,
  ).map(train => (Int(train.first_row), Int(train.last_row)))
}

test "bursts that follow each other are a train, and a lone one isn't" {
  expect trains_in([20, 30, 40, 100, 160, 165]) == [(19, 47), (159, 172)]
}

test "a continuum under two trains doesn't join them" {
  expect trains_in([20, 30, 70, 80], [(0, 300, 15.0)]) == [(19, 37), (69, 87)]
}

test "blurred bursts do, and count at either end" {
  expect trains_in([20, 30, 100, 110], [(40, 95, 40.0)]) == [(19, 117)]
  expect trains_in([70, 80], [(20, 65, 40.0), (90, 140, 40.0)]) == [(20, 139)]
}

test "a continuum in a train's wake isn't blurred bursts, even if a later burst is on it" {
  expect trains_in([20, 30] + each(List<Int>(), [80]), [(40, 135, 10.0)]) == [(19, 37)]
}

test "nor do flashes make a train of two bursts that are far apart" {
  expect trains_in([20, 60], [(30, 33, 30.0), (40, 43, 30.0), (50, 53, 30.0)]).is_empty()
}
