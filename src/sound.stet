// The sound of a tap on the driving spot, heard at that spot.
import math { tau }
import ./membrane { damping }
import ./pattern { Pattern }

const sample_rate = 44_100
const sample_count = 3 * sample_rate
const loudest_sample = 29_000

// Every pattern is still at the driving spot, or too high for the sample rate.
pub data Silent {}

pub fn wav(patterns: [Pattern]) -> List<u8> { encode(tap(patterns)) }

// A tap gives each pattern a speed in proportion to its motion at the spot, and the damping then
// takes the high ones away first.
fn tap(patterns: [Pattern]) -> List<i16> {
  claim fails == not patterns.any(
    pattern => pattern.at_drive.abs() >= 0.01 and 2.0 * pattern.hertz < 44_100.0
  )
  claim if succeeds { result.size == 3 * 44_100 }

  heard = patterns.filter(pattern => pattern.is_driven() and 2.0 * pattern.hertz < F64(sample_rate))
  if heard.is_empty() { fail Silent {} }

  wave = List.filled_by(sample_count, i => {
    ringing = heard.sum(pattern => {
      phase = tau * pattern.hertz * F64(i) / F64(sample_rate)
      pattern.at_drive.powi(2) / pattern.moving_mass * (-damping / 2.0 * phase).exp() * phase.sin()
    })

    // A low drum would still be ringing at the end, and would stop with a click.
    ringing * (1.0 - (F64(i) / F64(sample_count)).powi(4))
  })

  peak = wave.map(level => level.abs()).max() else panic("there are samples")
  wave.map(level => {
    sample = (level / peak * F64(loudest_sample)).round().to_int() else panic("the peak isn't zero")
    i16(sample)
  })
}

// One channel of 16-bit PCM.
fn encode(samples: [i16]) -> List<u8> {
  var file = List<u8>()
  file.extend("RIFF")
  file.put_le32(u32(36 + 2 * samples.size))
  file.extend("WAVEfmt ")
  file.put_le32(16)  // the size of this chunk
  file.put_le16(1)   // PCM
  file.put_le16(1)   // channels
  file.put_le32(sample_rate)
  file.put_le32(2 * sample_rate)  // bytes per second
  file.put_le16(2)                // bytes per sample
  file.put_le16(16)               // bits per sample
  file.extend("data")
  file.put_le32(u32(2 * samples.size))
  for sample in samples { file.put_le16(u16.wrap(sample)) }
  file
}
