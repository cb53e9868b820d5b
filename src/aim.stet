// A pitch that one pattern is meant to have, as in 1=D4, 1=294 or 2=1.5x.
import ./pitch { Pitch }

pub type PatternNumber = Int where it >= 1

// `typed` is the pitch as it was written.
pub data Aim { number: PatternNumber, pitch: Pitch, typed: Text }

pub Aim is Shown {
  fn text(self) -> Text { "{@number}={@typed}" }
}

pub Aim is FromText {
  misfit = "has to be a pattern's number and a pitch, such as 1=D4, 1=294 or 2=1.5x"

  fn read(text: Str) -> Aim? {
    (digits, some(typed)) = text.cut('=') else return none
    number = try PatternNumber.of(try digits.parse_digits(10))
    Aim { number, pitch: try Pitch.read(typed), typed }
  }
}

pub fn Aim.is_ratio(self) -> Bool { @pitch.unit is :ratio }

pub const cents_per_octave = 1200.0

// In cents, and positive if the drum is sharp. `pitches` are the drum's, from the lowest upward.
// Taking each logarithm by itself keeps the miss finite, however wild the aim.
pub fn Aim.miss(self, pitches: [F64]) -> F64 {
  unit = if @is_ratio() { pitches[0] } else { 1.0 }
  cents_per_octave * ((pitches[@number - 1] / unit).log2() - @pitch.amount.log2())
}

pub fn Aim.rounded_miss(self, pitches: [F64]) -> Int {
  @miss(pitches).round().to_int() else panic("a miss is finite")
}

pub type Verdict = met | missed | unsure

// How near a drum comes to an aim.
pub data Outcome { aim: Aim, cents: Int, verdict: Verdict }

// With waves of fewer grid steps than this, the grid's own error is well over an aim's margin.
const min_sure_steps = 18.0

// `wave_steps` is how many grid steps long its pattern's waves are.
pub fn Aim.outcome(self, pitches: [F64], wave_steps: F64) -> Outcome {
  claim identical(result.aim, self) and result.cents == @rounded_miss(pitches)
  claim (result.verdict is :unsure) == (wave_steps < 18.0)
  claim (result.verdict is :met) == (not (wave_steps < 18.0) and -5 <= result.cents <= 5)

  cents = @rounded_miss(pitches)
  verdict: Verdict = if wave_steps < min_sure_steps {
    :unsure
  } else if cents.abs() <= 5 {
    :met
  } else {
    :missed
  }

  Outcome { aim: self, cents, verdict }
}
