// Chooses an amount from each of a drum's ranges, to bring its patterns nearest to the aims.
import math
import ./aim { Aim, cents_per_octave }
import ./drum { Drum }
import ./range { Range }
import ./spectrum { Spectrum }
import ./study { patterns_to_solve }

// Says what to change, if the aims don't suit the drum or the number of patterns that are listed.
pub fn objection(drum: Drum, aims: [Aim], listed: Int) -> Text? {
  ranges = drum.ranges().size
  if aims.map(aim => aim.number).max() is some(highest) and highest > listed {
    "an aim is at pattern {highest}, but the listed patterns end at {listed}: raise --patterns"
  } else if aims.size < ranges {
    "the drum has {ranges.with_noun("range", "ranges")} and {aims.size.with_noun("aim", "aims")}: add an --aim, or put a number in place of a range"
  } else if drum.tension_range is some(range) and aims.all(aim => aim.is_ratio()) {
    "tension changes no ratio: aim at a note or at Hz too, or put a number in place of the range on line {range.line}"
  } else {
    none
  }
}

// The caller has to have no `objection`.
pub fn tune(drum: Drum, aims: [Aim], listed: Int, points: Int) -> Drum {
  claim if succeeds { result.is_tuned_from(drum) }

  range = drum.tension_range else return drum
  solved = Spectrum.solve(drum, patterns_to_solve(listed), points)
  misses = aims.map(aim => aim.miss(solved.patterns.map(pattern => pattern.hertz)))
  tension = best_tension(drum, range, aims, misses)
  drum.tuned(_ => tension)
}

// Every pitch goes as the square root of the tension, so no ratio changes with it.
fn retensioned(drum: Drum, aims: [Aim], misses: [F64], tension: F64) -> List<F64> {
  rise = cents_per_octave / 2.0 * (tension / drum.tension).log2()
  List.filled_by(aims.size, i => if aims[i].is_ratio() { misses[i] } else { misses[i] + rise })
}

// The best tension in the range, if it needn't be whole. `misses` are at the drum's own tension.
fn ideal_tension(drum: Drum, range: Range, aims: [Aim], misses: [F64]) -> F64 {
  var total = 0.0
  for i, aim in aims {
    if not aim.is_ratio() { total += misses[i] }
  }

  mean = total / F64(aims.count(aim => not aim.is_ratio()))
  (drum.tension * (-2.0 * mean / cents_per_octave).exp2()).clamp(F64(range.low), F64(range.high))
}

// The sum of squares only grows away from the ideal tension, so the best is just below or above it.
fn best_tension(drum: Drum, range: Range, aims: [Aim], misses: [F64]) -> Int {
  ideal = ideal_tension(drum, range, aims, misses)
  [ideal.floor(), ideal.ceil()]
      .min_by(tension => length(retensioned(drum, aims, misses, tension)))
      ?.to_int()
    else panic("a tension is in its range")
}

fn length(misses: [F64]) -> F64 { math.dot(misses, misses).sqrt() }
