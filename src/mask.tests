import ./stats { Estimate }

fn band(level_of: fn(F64) -> F64) -> List<Estimate> {
  List.filled_by(40, channel => Estimate { level: level_of(F64(channel)), noise: 1.0 })
}

fn masked_in(estimates: [Estimate]) -> List<Int> {
  var mask = Mask.new(40)
  mask.update(estimates, 0)
  List.filled_by(40, i => Int(i)).filter(channel => mask.is_masked[channel])
}

test "a receiver's own slope, hump or ripple isn't masked" {
  expect masked_in(band(at => 30.0 * at)).is_empty()
  expect masked_in(band(at => -(at - 20.0) * (at - 20.0))).is_empty()
  expect masked_in(band(at => 50.0 * at.sin())).is_empty()
}

test "loud, dead and noisy channels are masked" {
  var estimates = band(_ => 100.0)
  for channel in [0, 10, 11, 12] { estimates[channel].level = 120.0 }
  estimates[20].level = 0.0
  estimates[39].noise = 5.0
  expect masked_in(estimates) == [0, 10, 11, 12, 20, 39]
}

test "a mask is lifted when its transmitter goes, unless the channel was named" {
  var mask = Mask.new(40)
  mask.name(List.filled_by(40, channel => channel == 3))
  mask.update(band(at => if at == 7.0 { 99.0 } else { 0.0 }), 10)
  mask.update(band(_ => 0.0), 20)
  expect mask.is_masked[3] and not mask.is_masked[7]
  expect mask.spoiled_since(19)[7] and not mask.spoiled_since(20)[7]
  expect mask.spoiled_since(-5) == List.filled_by(40, channel => channel == 7)
}
