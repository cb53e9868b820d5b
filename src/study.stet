// All that's worked out about one drum, ready to be printed or drawn.
import parallel
import ./aim { Aim, Outcome }
import ./blend { Blend, Sway }
import ./drum { Drum }
import ./membrane
import ./outline { Point, encloses }
import ./pattern { Pattern }
import ./pitch { Pitch }
import ./sand
import ./spectrum { Spectrum, same_pitch }

// One line of the table of patterns. Patterns are numbered from 1.
pub data Entry {
  number: Int,
  hertz: F64,
  ratio: F64,
  regions: Int,
  is_driven: Bool,
  wave_steps: F64,  // How many grid steps long its waves are, where the skin is heaviest.
  twin_of: Int?,    // The pattern before it, if that has the same pitch.
}

// Whether its waves are so short that it's warned of.
pub fn Entry.is_rough(self) -> Bool {
  // So an aim at a pattern with a warning is always unsure.
  claim if result { @wave_steps < 18.0 }

  @wave_steps < membrane.min_wave_steps
}

pub type Study {
  pub readonly drum: Drum,
  pub readonly spectrum: Spectrum,
  pub readonly entries: List<Entry>,
  pub readonly blends: List<Blend>,
  pub readonly outcomes: List<Outcome>,
}
  // The table has the lowest patterns, each once, and calls just the motionless ones still.
  claim @entries.size <= @spectrum.patterns.size
  claim every i, entry in @entries {
    entry.number == i + 1
      and identical(entry.hertz, @spectrum.patterns[i].hertz)
      and entry.is_driven == (@spectrum.patterns[i].at_drive.abs() >= 0.01)
  }
  claim every i in 0..@entries.size {
    every j in 0..i { @entries[j].hertz <= @entries[i].hertz }
  }
  claim every blend in @blends { blend.has_just_the_moving(@spectrum.patterns) }

  // An aim's miss is that of the drum in the table. It's unsure just if its pattern's waves are
  // under 18 steps long.
  claim every outcome in @outcomes {
    outcome.aim.number <= @entries.size
      and outcome.cents == outcome.aim.rounded_miss(listed_pitches(@entries))
      and (outcome.verdict is :unsure) == (@entries[outcome.aim.number - 1].wave_steps < 18.0)
      and (outcome.verdict is :met) == (-5 <= outcome.cents <= 5 and outcome.verdict is not :unsure)
  }

fn listed_pitches(entries: [Entry]) -> List<F64> { entries.map(listed => listed.hertz) }

// The pitch is above the patterns that were listed, so its own patterns may not have been found.
pub data PitchTooHigh { pitch: Pitch, highest_hertz: F64 }

// With no `pitches`, it tries the natural ones that the drive can sound.
pub fn Study.new(
  take drum: Drum,
  listed: Int,
  points: Int,
  pitches: [Pitch],
  aims: [Aim] = [],
) -> Study {
  require listed >= 1, aims.all(aim => aim.number <= listed)

  claim if succeeds {
    identical(result.drum, old drum) and result.entries.size == listed
  }

  // Each pitch that's asked for gets its own blend, in that order.
  claim if succeeds and not pitches.is_empty() {
    result.blends.size == pitches.size and every i, pitch in pitches {
      identical(result.blends[i], Blend(result.spectrum, pitch.in_hertz(result.entries[0].hertz)))
    }
  }

  // Each aim gets its own outcome, in that order.
  claim if succeeds {
    result.outcomes.size == aims.size
      and every i, aim in aims { identical(result.outcomes[i].aim, aim) }
  }

  spectrum = Spectrum.solve(drum, patterns_to_solve(listed), points)
  entries = List.filled_by(listed, index => entry(drum, spectrum, index))
  wanted = if pitches.is_empty() {
    natural_pitches(entries)
  } else {
    pitches.map(pitch => checked_hertz(pitch, entries))
  }

  blends = wanted.map(hertz => Blend(spectrum, hertz))
  outcomes =
    aims.map(aim => aim.outcome(listed_pitches(entries), entries[aim.number - 1].wave_steps))
  Study { drum, spectrum, entries, blends, outcomes }
}

// The patterns just above a pitch matter as much as those just below it, so some go unlisted.
pub fn patterns_to_solve(listed: Int) -> Int { listed + listed / 2 + 4 }

// The sand at one pitch.
pub data Plate { blend: Blend, grains: List<Point> }

// There's a plate for each pitch, with all of its grains, and they're all inside the outline.
pub spec fn Study.is_poured(self, plates: [Plate], grains: Int) -> Bool {
  plates.size == @blends.size and every i, plate in plates {
    identical(plate.blend, @blends[i])
      and plate.grains.size == grains
      and every grain in plate.grains { encloses(@drum.outline.edges, grain) }
  }
}

pub fn Study.pour(self, grains: Size, seed: Int) -> List<Plate> {
  claim @is_poured(result, grains)

  // Each plate's sand is what the motion at that plate's own pitch makes of it.
  claim every plate in result {
    plate.grains == sand.settle(
      @drum,
      @spectrum.grid,
      Sway(@spectrum, @stand_ins(), plate.blend.hertz),
      grains,
      seed,
    )
  }

  stand_ins = @stand_ins()
  parallel.map(@blends, blend => {
    sway = Sway(@spectrum, stand_ins, blend.hertz)
    Plate { blend, grains: sand.settle(@drum, @spectrum.grid, sway, grains, seed) }
  })
}

// They suit any pitch that may be asked for, so that one plate's sand doesn't depend on another's.
fn Study.stand_ins(self) -> List<Pattern> {
  @spectrum.stand_ins(@drum, @entries[@entries.size - 1].hertz * same_pitch)
}

// Twins get one pitch between them. If the drive sounds nothing, the lowest pitch shows that.
fn natural_pitches(entries: [Entry]) -> List<F64> {
  var pitches = List<F64>()
  for listed in entries {
    is_repeat = pitches.last() is some(previous) and listed.hertz <= previous * same_pitch
    if listed.is_driven and not is_repeat { pitches.push(listed.hertz) }
  }

  if pitches.is_empty() { [entries[0].hertz] } else { pitches }
}

fn checked_hertz(pitch: Pitch, entries: [Entry]) -> F64 {
  hertz = pitch.in_hertz(entries[0].hertz)
  highest_hertz = entries[entries.size - 1].hertz

  // The margin lets in a pitch that was copied from the table, where it's rounded.
  if hertz > highest_hertz * same_pitch { fail PitchTooHigh { pitch, highest_hertz } }
  hertz
}

fn entry(drum: Drum, spectrum: Spectrum, index: Size) -> Entry {
  pattern = spectrum.patterns[index]
  has_twin = index > 0 and pattern.hertz <= spectrum.patterns[index - 1].hertz * same_pitch
  Entry {
    number: index + 1,
    hertz: pattern.hertz,
    ratio: spectrum.ratio(pattern.hertz),
    regions: pattern.region_count(spectrum.grid),
    is_driven: pattern.is_driven(),
    wave_steps: membrane.wave_steps(drum, spectrum.grid, pattern.hertz),
    twin_of: if has_twin { index } else { none },
  }
}
