// All that's worked out about one drum, ready to be printed or drawn.
import ./drum { Drum }
import ./regions
import ./spectrum { Spectrum }

// Pitches as close as this, 2 cents, are as good as equal. The grid's own error is about as large.
const same_pitch = 1.001

// One line of the table of patterns. Patterns are numbered from 1.
pub data Entry {
  number: Int,
  hertz: F64,
  ratio: F64,
  regions: Int,
  is_driven: Bool,
  twin_of: Int?,  // The pattern before it, if that has the same pitch.
}

pub data Study { drum: Drum, spectrum: Spectrum, entries: List<Entry> }

pub fn Study.new(take drum: Drum, listed: Int, points: Int) -> Study {
  spectrum = Spectrum.solve(drum, listed, points)
  entries = List.filled_by(listed, index => entry(spectrum, index))
  Study { drum, spectrum, entries }
}

fn entry(spectrum: Spectrum, index: Size) -> Entry {
  pattern = spectrum.patterns[index]
  has_twin = index > 0 and pattern.hertz <= spectrum.patterns[index - 1].hertz * same_pitch
  Entry {
    number: index + 1,
    hertz: pattern.hertz,
    ratio: spectrum.ratio(pattern.hertz),
    regions: regions.count(spectrum.grid, pattern.shape),
    is_driven: pattern.is_driven(),
    twin_of: if has_twin { index } else { none },
  }
}
