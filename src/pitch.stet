// A pitch as it's asked for: 440, 440Hz, or 1.59x for a multiple of the drum's lowest.

pub table Unit | suffix: Str {
  hertz        | "Hz"
  ratio        | "x"
}

pub data Pitch { amount: F64, unit: Unit }

pub Pitch is Shown {
  fn text(self) -> Text { "{@amount}{@unit.suffix}" }
}

pub Pitch is FromText {
  misfit = "has to be a pitch above zero, such as 440 or 1.59x"

  fn read(text: Str) -> Pitch? {
    lower = text.lower_ascii()
    (digits, unit) = if lower.strip_suffix("x") is some(rest) {
      (rest, Unit.ratio)
    } else {
      (lower.trim_suffix("hz"), Unit.hertz)
    }

    amount = try digits.to_float()
    if amount > 0.0 { Pitch { amount, unit } } else { none }
  }
}

pub fn Pitch.in_hertz(self, lowest_hertz: F64) -> F64 {
  match @unit {
    :hertz => @amount
    :ratio => @amount * lowest_hertz
  }
}

expect Pitch.read(each("440", "440Hz", "440.0hz"))?.in_hertz(200.0) == 440.0
expect Pitch.read("1.5x")?.in_hertz(200.0) == 300.0
expect Pitch.read(each("", "x", "0", "-2x", "nan", "inf", "2hzx", "A4")) is none
