// Smooth unevenness, made of a few waves that run in random directions.
import math { tau }
import random { Rng }
import ./geometry { Vec, heading }

data Wave { across: Vec, phase: F64 }
pub type Noise { waves: List<Wave> }

const wave_count = 7

// The bumps are roughly `wavelength` apart.
pub fn Noise.new(wavelength: F64, edit rng: Rng) -> Noise {
  var waves = List<Wave>()
  for i in 0..wave_count {
    direction = heading(tau * (F64(i) + rng.float()) / F64(wave_count))
    waves.push(Wave {
      across: direction * (tau / wavelength * (0.6 + 0.9 * rng.float())),
      phase: tau * rng.float(),
    })
  }

  Noise { waves }
}

// Returns a value between -1 and 1.
pub fn Noise.at(self, point: Vec) -> F64 {
  total = @waves.sum(wave => (wave.across.dot(point) + wave.phase).sin()) / 2.5
  total / (1.0 + total * total).sqrt()
}
