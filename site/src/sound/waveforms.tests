// How strong one frequency is in the first half second.
fn strength_at(wave: [F32], frequency: F64) -> F64 {
  var real = 0.0, imaginary = 0.0
  for i in 0..sample_rate / 2 {
    angle = 2.0 * pi * frequency * F64(i) / F64(sample_rate)
    real += F64(wave[i]) * angle.cos()
    imaginary += F64(wave[i]) * angle.sin()
  }

  real.hypot(imaginary)
}

test "a plucked string is in tune, never clips, and dies away" {
  (length, pitch) = each((1, 1980.0), (9, 220.0), (30, 66.0))
  wave = plucked(length)
  for wrong in [pitch / 2.0, pitch * 0.97, pitch * 1.03, pitch * 2.0] {
    expect strength_at(wave, pitch) > 1.4 * strength_at(wave, wrong)
  }

  expect wave.all(sample => sample.abs() < 1.0)
  expect wave[wave.size - 1000..].all(sample => sample.abs() < 0.005)
}
