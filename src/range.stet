// An amount that the drum file leaves open, as in `tension 2000..6000`, and the choice for it.
import ./drum { Amount, Mistake }

// `word_index` says which word of its line may be a range. The keyword is word 0.
pub table Measure | word_index: Size | steps_per_unit: F64 | places: Int | step_name: Str {
  tension         | 1                | 1.0                 | 0           | "whole N/m"
  grams           | 3                | 100.0               | 2           | "hundredth of a gram"
}

// Dividing gives the very number that's read from its decimals, where multiplying by 0.01 may not.
pub fn Measure.amount(self, steps: Int) -> F64 { F64(steps) / @steps_per_unit }

// Its choices are counted in steps, from `low` to `high`.
pub type Range {
  pub readonly line: Int,
  pub readonly measure: Measure,
  pub readonly low: Int,
  pub readonly high: Int,
  pub readonly chosen: Int,
  pub readonly written: Text,  // Its own word, such as 0..5.
}
  claim 1 <= @low <= @chosen <= @high

// Returns the range in a line's words, at its lowest choice, or none if there isn't one.
pub fn Range.read(line: Int, measure: Measure, words: [Str]) -> Range? {
  written = try words.get(measure.word_index)
  (first, some(last)) = written.cut_text("..") else return none

  // 0...5 could end at 5 or at .5.
  if last.starts_with(".") { return none }
  (from, to) = (try first.to_float(), try last.to_float())
  if not (0.0 <= from <= 1e6 and 0.0 <= to <= 1e6) {
    fail Mistake { message: "a range's ends have to be from 0 to 1,000,000" }
  }

  var low = max(nearest_steps(from, measure), 1), high = nearest_steps(to, measure)
  if measure.amount(low) < from { low += 1 }
  if measure.amount(high) > to { high -= 1 }
  if low > high {
    fail Mistake {
      message: "this range has no {measure.step_name} above 0 in it: widen it, with the low end first",
    }
  }

  Range { line, measure, low, high, chosen: low, written }
}

fn nearest_steps(amount: F64, measure: Measure) -> Int {
  (amount * measure.steps_per_unit).round().to_int() else panic("an end is at most 1,000,000")
}

pub fn Range.at(self, chosen: Int) -> Range {
  require @low <= chosen <= @high
  claim result.is_choice_from(self) and result.chosen == chosen

  Range { ..self, chosen }
}

// Only the choice may differ.
pub spec fn Range.is_choice_from(self, given: Range) -> Bool {
  (@line, @measure, @low, @high) == (given.line, given.measure, given.low, given.high)
    and @written == given.written
}

pub fn Range.amount(self) -> Amount {
  Amount.of(@measure.amount(@chosen)) else panic("a choice is from 0.01 to 1,000,000")
}

pub fn Range.chosen_word(self) -> Text { @amount().to_fixed(@measure.places) }

// Its line as it was written, with the choice put in. The words before a range are a keyword and
// numbers, so any other match is later, in a comment.
pub fn Range.fill_in(self, line: Str) -> Text {
  claim @is_filled_in(result, line)

  (head, some(tail)) = line.cut_text(@written) else panic("a range is on its own line")
  "{head}{@chosen_word()}{tail}"
}

// All before the range and all after it stays, with just the choice between them.
pub spec fn Range.is_filled_in(self, line: Str, given: Str) -> Bool {
  given.cut_text(@written) is (head, some(tail))
    and given == head + @written + tail
    and line == head + @chosen_word() + tail
}
