// Sounds that are worked out one sample at a time.
import math { pi }
import random
import ../rules/harmony { hertz, unit_hertz }
import ../rules/strings { Length }

const samples_per_plot = 24

// At this rate every string's period is a whole number of samples, so each is exactly in tune.
pub const sample_rate = unit_hertz * samples_per_plot

const pluck_seconds = 4
const overtones = 10

// This is Karplus and Strong's method. A wave goes round a loop that's as long as the string, and
// gets a little softer and smoother on each trip.
pub fn plucked(length: Length) -> List<F32> {
  period = length * samples_per_plot
  smoothing = min(0.02 * F64(length), 0.25)
  sustain = (-(1.3 + 3.0 / F64(length)) / hertz(length)).exp()
  var wave = List.filled_by(period + 1, i => pluck_shape(F64(i) / F64(period)))
  for i in period + 1..sample_rate * pluck_seconds {
    neighbors = wave[i - period - 1] + wave[i - period + 1]
    wave.push(sustain * (smoothing * neighbors + (1.0 - 2.0 * smoothing) * wave[i - period]))
  }

  wave.map(sample => F32(sample))
}

// One period of a string that's plucked near its end.
fn pluck_shape(phase: F64) -> F64 {
  var sum = 0.0
  for overtone in 1..=overtones {
    n = F64(overtone)
    sum += (n * pi * 0.22).sin() * (n * 2.0 * pi * phase).sin() / n.pow(1.3)
  }

  0.8 * sum
}

pub fn noise(seed: Int, size: Size) -> List<F32> {
  var rng = random.new(seed)
  List.filled_by(size, _ => F32(2.0 * rng.float() - 1.0))
}

// What the valley gives back after a single clap: noise that grows quieter and duller.
pub fn valley_echo(seed: Int, size: Size) -> List<F32> {
  var echo = List<F32>(), level = 0.0
  for i, sample in noise(seed, size) {
    left = 1.0 - F64(i) / F64(size)
    level += (F64(sample) - level) * (0.08 + 0.4 * left)
    echo.push(F32(level * left.powi(4)))
  }

  echo
}
