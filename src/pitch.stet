// A pitch as it's asked for: 440, 440Hz, the note A4, or 1.59x for a multiple of the drum's lowest.

pub table Unit | suffix: Str {
  hertz        | "Hz"
  ratio        | "x"
}

pub data Pitch { amount: F64, unit: Unit, note: Text? = none }

pub Pitch is Shown {
  fn text(self) -> Text { @note else "{@amount}{@unit.suffix}" }
}

pub Pitch is FromText {
  misfit = "has to be a pitch above zero, such as 440 or 1.59x, or a note such as F#3"

  fn read(text: Str) -> Pitch? {
    if note_hertz(text) is some(amount) { return Pitch { amount, unit: :hertz, note: text } }
    lower = text.lower_ascii()
    (digits, unit) = if lower.strip_suffix("x") is some(rest) {
      (rest, Unit.ratio)
    } else {
      (lower.trim_suffix("hz"), Unit.hertz)
    }

    amount = try digits.to_float()
    if amount > 0.0 { Pitch { amount, unit } } else { none }
  }
}

// Each letter is at its number of semitones above the C that starts its octave.
const scale = "C D EF G A B"

fn note_hertz(text: Str) -> F64? {
  (letter, shift, digit) = match text.bytes {
    [name, octave] => (name, 0, octave)
    [name, '#', octave] => (name, 1, octave)
    [name, 'b', octave] => (name, -1, octave)
    else => return none
  }

  if not letter.is_letter() { return none }
  above_middle_c = 12 * (Int(try digit.to_digit(10)) - 4) + (try scale.bytes.find(letter)) + shift
  440.0 * (F64(above_middle_c - 9) / 12.0).exp2()
}

pub fn Pitch.in_hertz(self, lowest_hertz: F64) -> F64 {
  match @unit {
    :hertz => @amount
    :ratio => @amount * lowest_hertz
  }
}

expect Pitch.read(each("440", "440Hz", "440.0hz"))?.in_hertz(200.0) == 440.0
expect Pitch.read("1.5x")?.in_hertz(200.0) == 300.0
expect Pitch.read(each("", "x", "0", "-2x", "nan", "inf", "2hzx")) is none

expect Pitch.read(each("a4", "H4", " 4", "A", "A#", "A10", "A-1", "AB4", "A##4", "A4Hz", "A4x"))
  is none

test "a note has its pitch in equal tuning" {
  (note, hertz) = each(
    ("A4", 440.0),
    ("C4", 261.63),
    ("D4", 293.66),
    ("E4", 329.63),
    ("F4", 349.23),
    ("G4", 392.0),
    ("B4", 493.88),
    ("F#3", 185.0),
    ("Bb3", 233.08),
    ("Cb4", 246.94),
    ("B#3", 261.63),
    ("C0", 16.35),
    ("B9", 15_804.27),
  )
  expect Pitch.read(note) is some(pitch) and pitch.in_hertz(200.0).is_near(hertz, 0.005)
}
