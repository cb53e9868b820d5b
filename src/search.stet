// Finds the amounts of a few pastes that have the least misfit. Amounts are whole steps, from 1 up.
import math
import parallel
import ./algebra { add_multiple, length }

// In cents. Misfits as close as this differ only by rounding.
const tie = 1e-9

// A dip can hide between samples that look straight, so the search takes this many in any case.
const min_samples = 2000

// Amounts that many others fit about as well as could keep the search going for ever, for no gain.
const max_samples = 20_000

// So many cells are split at a time, for the cores to share. It's fixed, so that every machine
// makes the same choice.
const batch_size = 32

// Over one octave of grams, a pitch strays about 13 cents from a straight line, if it crosses no
// other. That goes as the square of the octaves.
const usual_bend = 20.0

// The amounts of one paste, with both ends.
pub data Span { low: Int, high: Int } where 1 <= low <= high

// The amount that's `fraction` of the way up, counting in octaves.
pub fn Span.part_way(self, fraction: F64) -> Int {
  (F64(@low) * (fraction * @octaves()).exp2()).round().to_int() else panic("it's in the span")
}

fn Span.octaves(self) -> F64 { (F64(@high) / F64(@low)).log2() }

fn Span.has_inside(self) -> Bool { @high - @low >= 2 }

// Every way to take one end of each span.
pub fn corners(spans: [Span]) -> List<List<Int>> {
  var found: List<List<Int>> = [[]]
  for span in spans {
    ends = Set.of([span.low, span.high]).keys()
    found = found.flat_map(start => ends.map(end => start + [end]))
  }

  found
}

// What some amounts give. The misses change smoothly with the amounts, apart from a few kinks, and
// the misfit is at least their length.
pub data Sample { misses: List<F64>, misfit: F64 }

type Samples = Map<List<Int>, Sample>

fn least_misfit(samples: Samples) -> F64 {
  samples.map((_, sample) => sample.misfit).min() else panic("there's a sample")
}

// The least misfit, and on a tie the least paste.
fn best_of(samples: Samples) -> List<Int> {
  least = least_misfit(samples)
  samples
      .filter_map((amounts, sample) => if sample.misfit <= least + tie { amounts } else { none })
      .min_by(amounts => amounts.sum())
    else panic("the least ties with itself")
}

// A part of the search, whose corners have been sampled. `nearest` is the least misfit that it
// could have if the misses were straight in between, and `bends` says how far they may stray along
// each span.
data Cell { spans: List<Span>, nearest: F64, bends: List<F64> }

fn Cell.floor(self) -> F64 { @nearest - @bends.sum() }

// Where the misses are smooth, they stray by only an eighth of the bends. Going by the floor would
// use up the samples on wide cells, before any narrow valley was followed down.
fn Cell.likely_least(self) -> F64 { @nearest - @bends.sum() / 8.0 }

fn Cell.is_likelier(self, other: Cell) -> Bool { @likely_least() < other.likely_least() }

// Searches all of the spans, by splitting the likeliest cells until none has a floor below the best
// sample (branch and bound). The floors are generous estimates, so this promises nothing.
pub fn explore(spans: [Span], sample: pure fn([Int]) -> Sample) -> List<Int> {
  var samples = Samples(), cells = Heap<Cell>()
  add_samples(edit samples, corners(spans), sample)
  offer(edit cells, spans, spans.map(_ => F64.infinity()), samples)
  while samples.size < max_samples {
    to_beat = if samples.size < min_samples { F64.infinity() } else { least_misfit(samples) }
    var batch = List<Cell>()
    while batch.size < batch_size and cells.pop(Cell.is_likelier) is some(cell) {
      if cell.floor() < to_beat { batch.push(cell) }
    }

    if batch.is_empty() { break }
    add_samples(edit samples, batch.flat_map(cell => cell.cut_points()), sample)
    for cell in batch { cell.split(edit cells, samples) }
  }

  best_of(samples)
}

fn add_samples<E>(
  edit samples: Samples,
  wanted: [List<Int>],
  sample: pure fn([Int]) -> Sample fails E,
) {
  fresh = Set.of(wanted.filter(amounts => not samples.has(amounts))).keys()
  for i, found in parallel.map(fresh, amounts => sample(amounts)) { samples[fresh[i]] = found }
}

// Adds a cell for these spans, unless they have only their corners in them.
fn offer(edit cells: Heap<Cell>, spans: [Span], seen_bends: [F64], samples: Samples) {
  if not spans.any(span => span.has_inside()) { return }
  bends = List.filled_by(spans.size, i => {
    if spans[i].has_inside() {
      max(seen_bends[i], usual_bend * spans[i].octaves().powi(2))
    } else {
      0.0
    }
  })

  nearest = nearest_mix(corners(spans).map(amounts => misses_at(amounts, samples)))
  cells.push(Cell { spans, nearest, bends }, Cell.is_likelier)
}

fn misses_at(amounts: [Int], samples: Samples) -> List<F64> {
  (samples.get(amounts) else panic("a cell's corners were sampled")).misses
}

// A cell is cut across the span that bends most. Returns its position, and where to cut it.
fn Cell.cut(self) -> (Size, Int) {
  axis = @bends.find_max_by(bend => bend) else panic("a cell has a span")
  (axis, @spans[axis].part_way(0.5))
}

fn Cell.cut_points(self) -> List<List<Int>> {
  (axis, middle) = @cut()
  corners(replaced(@spans, axis, Span { low: middle, high: middle }))
}

fn Cell.split(self, edit cells: Heap<Cell>, samples: Samples) {
  (axis, middle) = @cut()
  Span { low, high } = @spans[axis]
  fraction = Span { low, high: middle }.octaves() / @spans[axis].octaves()
  var bend = 0.0
  for amounts in @cut_points() {
    var stray = misses_at(amounts, samples)
    add_multiple(edit stray, fraction - 1.0, misses_at(replaced(amounts, axis, low), samples))
    add_multiple(edit stray, -fraction, misses_at(replaced(amounts, axis, high), samples))

    // A kink near one end shows only half of its size in the middle.
    bend = max(bend, 2.0 * length(stray))
  }

  for half in [Span { low, high: middle }, Span { low: middle, high }] {
    offer(edit cells, replaced(@spans, axis, half), replaced(@bends, axis, bend), samples)
  }
}

pub fn replaced<T: Copy>(items: [T], at: Size, take item: T) -> List<T> {
  var changed = copy items
  changed[at] = item
  changed
}

// No weighted mean of the points is shorter than this. It moves a mean toward zero (Gilbert's
// method), and every point is at least so far along that mean's direction.
fn nearest_mix(points: [List<F64>]) -> F64 {
  var mix = copy points[0], floor = 0.0
  for _ in 0..50 {
    var toward =
      copy (points.min_by(point => math.dot(point, mix)) else panic("a cell has corners"))
    if length(mix) == 0.0 { break }
    floor = max(floor, math.dot(toward, mix) / length(mix))
    add_multiple(edit toward, -1.0, mix)
    gain = -math.dot(toward, mix)
    if gain <= 0.0 { break }
    add_multiple(edit mix, min(gain / math.dot(toward, toward), 1.0), toward)
  }

  floor
}

// Goes on from `start` until no step of one paste does better. Its stride grows while it gains, so
// a long slope takes few samples.
pub fn descend<E>(
  spans: [Span],
  start: [Int],
  sample: pure fn([Int]) -> Sample fails E,
) -> List<Int> {
  var samples = Samples(), best = copy start, stride = 1, trail = List<List<Int>>()
  loop {
    var wanted = [best] + leaps(spans, trail, best)
    for i, span in spans {
      wanted.push(replaced(best, i, max(best[i] - stride, span.low)))
      wanted.push(replaced(best, i, min(best[i] + stride, span.high)))
    }

    add_samples(edit samples, wanted, sample)
    next = best_of(samples)
    if next == best and stride == 1 { return best }
    stride = if next == best { stride / 2 } else { stride * 2 }
    if next != best { trail.push(best) }
    best = next
  }
}

// Steps of one paste at a time can only zigzag down a narrow, slanted valley, but together they
// point along it. These go on as far again as the last 2, 4, 8 and more moves went.
fn leaps(spans: [Span], trail: [List<Int>], best: [Int]) -> List<List<Int>> {
  var found = List<List<Int>>(), moves = 2
  while moves <= trail.size {
    from = trail[trail.size - moves]
    found.push(
      List.filled_by(spans.size, i => (2 * best[i] - from[i]).clamp(spans[i].low, spans[i].high))
    )
    moves *= 2
  }

  found
}
