const usual = Settings.standard(0.25, 0.0)

test "the standard settings turn times into rows" {
  expect usual.background_rows == 240 and usual.lead_in_rows == 40
  expect usual.steady_rows == 360 and usual.max_burst_rows == 4800
}

test "the standard settings are valid for fast and slow receivers" {
  expect Settings.standard(each(1e-9, 0.001, 1.0, 86_400.0), 1.0).first_bad() is none
}

test "a time between rows that makes no sense is refused" {
  row_seconds = each(0.0, -1.0, 1e-300, F64.infinity(), F64.nan())
  expect Settings.standard(row_seconds, 0.0).first_bad() == :row_seconds
}

test "a bad setting is named" {
  expect Settings { ..usual, min_noise: each(-1.0, F64.nan()) }.first_bad() == :min_noise
  expect Settings { ..usual, threshold: each(0.0, F64.infinity()) }.first_bad() == :threshold
  expect Settings { ..usual, background_rows: 7 }.first_bad() == :background_rows
  expect Settings { ..usual, min_channels: 2 }.first_bad() == :min_channels
  expect Settings { ..usual, crackle_share: each(0.0, 1.1) }.first_bad() == :crackle_share
  expect Settings { ..usual, steady_rows: 2 }.first_bad() == :steady_rows
  expect Settings { ..usual, max_burst_rows: 2 }.first_bad() == :max_burst_rows
}
