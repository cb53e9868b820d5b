// Chooses an amount from each of a drum's ranges, to bring its patterns nearest to the aims.
import random
import ./aim { Aim, cents_per_octave }
import ./algebra { add_multiple, length }
import ./drum { Drum }
import ./grid { Grid }
import ./jacobi { Eigenpair }
import ./membrane
import ./model { Model }
import ./range { Range }
import ./search { Sample, Span }
import ./spectrum
import ./study { patterns_to_solve }

// In cents, how far out the model may be: anywhere, and at the paste that it proposes.
const max_error = 0.1
const max_final_error = 0.001

// The model is trusted once it's been right so many times in a row.
const trials_to_pass = 3

// The model learns these above the highest aim too, since they may cross it at other amounts.
const spare_patterns = 2

// Says what to change, if the aims don't suit the drum or the number of patterns that are listed.
pub fn objection(drum: Drum, aims: [Aim], listed: Int) -> Text? {
  ranges = drum.ranges().size
  if aims.map(aim => aim.number).max() is some(highest) and highest > listed {
    "an aim is at pattern {highest}, but the listed patterns end at {listed}: raise --patterns"
  } else if aims.size < ranges {
    "the drum has {ranges.with_noun("range", "ranges")} and {aims.size.with_noun("aim", "aims")}: add an --aim, or put a number in place of a range"
  } else if drum.tension_range is some(range) and aims.all(aim => aim.is_ratio()) {
    "tension changes no ratio: aim at a note or at Hz too, or put a number in place of the range on line {range.line}"
  } else {
    none
  }
}

// The caller has to have no `objection`.
pub fn tune(drum: Drum, aims: [Aim], listed: Int, points: Int) -> Drum {
  claim if succeeds { result.is_tuned_from(drum) }

  if drum.ranges().is_empty() { return drum }
  job = Job {
    drum,
    aims,
    highest: aims.map(aim => aim.number).max() else panic("a range has an aim"),
    grid: spectrum.grid_for(drum, patterns_to_solve(listed), points),
  }

  paste = job.best_paste()
  misses = job.misses(job.solved(paste))
  drum.tuned(range => match range.measure {
    :tension => job.best_tension(range, misses)
    :grams => job.steps_for(range, paste)
  })
}

// In its methods, `paste` has the steps for each weight that has a range, in the file's order.
data Job { drum: Drum, aims: List<Aim>, highest: Int, grid: Grid }

// Solving is too slow to try much, so a model proposes the paste, and the solver has the last word.
fn Job.best_paste(self) -> List<Int> {
  spans = @drum.paste_ranges().map(range => Span { low: range.low, high: range.high })
  if spans.is_empty() { return [] }
  var model = @trusted_model(spans)
  loop {
    // Exploring may stop well short of a valley's lowest point, so the model goes on down it too.
    likely = search.explore(spans, paste => @sample(@estimated(model, paste)))
    proposed = search.descend(spans, likely, paste => @sample(@estimated(model, paste)))
    if @teach(edit model, proposed) < max_final_error {
      return search.descend(spans, proposed, paste => @sample(@solved(paste)))
    }
  }
}

// It learns at each corner of the spans, and then at places inside, until it keeps being right.
fn Job.trusted_model(self, spans: [Span]) -> Model {
  lowest = spans.map(span => span.low)
  masses = @masses(lowest)
  per_step = List.filled_by(spans.size, i => {
    var added = @masses(search.replaced(lowest, i, spans[i].high))
    add_multiple(edit added, -1.0, masses)
    added.map(mass => mass / F64(max(spans[i].high - spans[i].low, 1)))
  })

  var model = Model(@grid, masses, per_step), rng = random.new(1), passed = 0
  for corner in search.corners(spans) {
    for pair in @pairs(corner) { model.learn(pair.vector) }
  }

  while passed < trials_to_pass {
    // The square root favors the upper octaves, where more changes.
    paste = spans.map(span => span.part_way(rng.float().sqrt()))
    passed = if @teach(edit model, paste) < max_error { passed + 1 } else { 0 }
  }

  model
}

// Has the model learn at this paste. Returns the most that this moved one of its pitches, in cents.
fn Job.teach(self, edit model: Model, paste: [Int]) -> F64 {
  before = @estimated(model, paste)
  for pair in @pairs(paste) { model.learn(pair.vector) }
  after = @estimated(model, paste)
  moves = List.filled_by(@highest, i => cents_per_octave * (before[i] / after[i]).log2())
  moves.max() else panic("a pattern is aimed at")
}

fn Job.steps_for(self, range: Range, paste: [Int]) -> Int {
  paste[@drum.paste_ranges().find(range) else panic("it's one of the drum's ranges")]
}

fn Job.masses(self, paste: [Int]) -> List<F64> {
  pasted = @drum.tuned(range => if range.measure is :grams {
    @steps_for(range, paste)
  } else {
    range.chosen
  })

  membrane.masses(pasted, @grid)
}

fn Job.pairs(self, paste: [Int]) -> List<Eigenpair> {
  spectrum.lowest_pairs(@grid, @masses(paste), @highest + spare_patterns)
}

// The lowest pitches, at the tension that the drum has before it's tuned.
fn Job.solved(self, paste: [Int]) -> List<F64> {
  @pairs(paste).map(pair => membrane.hertz(@drum, @grid, pair.value))
}

// The same, by the model.
fn Job.estimated(self, model: Model, paste: [Int]) -> List<F64> {
  ranges = @drum.paste_ranges()
  added = List.filled_by(paste.size, i => F64(paste[i] - ranges[i].low))
  model.lowest(@highest, added).map(value => membrane.hertz(@drum, @grid, value))
}

fn Job.misses(self, pitches: [F64]) -> List<F64> { @aims.map(aim => aim.miss(pitches)) }

// The misfit is at the best whole tension. The misses are at the ideal one, so that they're smooth.
fn Job.sample(self, pitches: [F64]) -> Sample {
  misses = @misses(pitches)
  range = @drum.tension_range else return Sample { misses, misfit: length(misses) }
  Sample {
    misses: @retensioned(misses, @ideal_tension(range, misses)),
    misfit: length(@retensioned(misses, F64(@best_tension(range, misses)))),
  }
}

// Every pitch goes as the square root of the tension, so no ratio changes with it.
fn Job.retensioned(self, misses: [F64], tension: F64) -> List<F64> {
  rise = cents_per_octave / 2.0 * (tension / @drum.tension).log2()
  List.filled_by(misses.size, i => if @aims[i].is_ratio() { misses[i] } else { misses[i] + rise })
}

// The best tension in the range, if it needn't be whole.
fn Job.ideal_tension(self, range: Range, misses: [F64]) -> F64 {
  var total = 0.0
  for i, aim in @aims {
    if not aim.is_ratio() { total += misses[i] }
  }

  mean = total / F64(@aims.count(aim => not aim.is_ratio()))
  (@drum.tension * (-2.0 * mean / cents_per_octave).exp2()).clamp(F64(range.low), F64(range.high))
}

// The sum of squares only grows away from the ideal tension, so the best is just below or above it.
fn Job.best_tension(self, range: Range, misses: [F64]) -> Int {
  ideal = @ideal_tension(range, misses)
  [ideal.floor(), ideal.ceil()].min_by(tension => length(@retensioned(misses, tension)))?.to_int()
    else panic("a tension is in its range")
}
