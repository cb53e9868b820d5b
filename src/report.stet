// The tables that the command prints.
import unicode
import ./aim { Outcome }
import ./blend { Share }
import ./study { Entry, Study }

pub fn text(study: Study) -> Text {
  warning_line = if warning(study.entries) is some(sentence) { "{sentence}\n" } else { "" }
  tuning = tuning_lines(study)
  opening = if tuning.is_empty() { "" } else { "{tuning.join("\n")}\n\n" }
  "{opening}{pattern_table(study.entries)}{warning_line}\n{blend_table(study)}"
}

// The picture shows these too.
pub fn tuning_lines(study: Study) -> List<Text> {
  study.drum.ranges().map(range => "line {range.line}: {study.drum.chosen_line(range)}")
    + study.outcomes.map(outcome => outcome_line(outcome))
}

fn outcome_line(outcome: Outcome) -> Text {
  (aim, sign) = (outcome.aim, if outcome.cents >= 0 { "+" } else { "" })
  "pattern {aim.number} at {aim.typed}: {sign}{outcome.cents} cents, {outcome.verdict.name}"
}

// Drums of everyday sizes get one decimal place, and huge ones enough to tell their pitches apart.
pub fn format_hertz(hertz: F64) -> Text {
  hertz.to_fixed((3.0 - hertz.log10().floor()).to_int_clamped(1, 20))
}

fn pattern_table(entries: [Entry]) -> Text {
  var rows: List<List<Text>> = [["pattern", "ratio", "Hz", "regions", "at the drive"]]
  for entry in entries {
    var row: List<Text> = [
      "{entry.number}",
      entry.ratio.to_fixed(3),
      format_hertz(entry.hertz),
      "{entry.regions}",
      if entry.is_driven { "moves" } else { "still" },
    ]
    if entry.twin_of is some(twin) { row.push("same pitch as {twin}") }
    rows.push(row)
  }

  unicode.format_table(rows, [:right, :right, :right, :right])
}

// The picture shows this too.
pub fn warning(entries: [Entry]) -> Text? {
  first = try entries.first_where(entry => entry.is_rough())
  "Patterns from {first.number} up may be wrong, since their waves are too short for this grid. Raise --grid."
}

fn blend_table(study: Study) -> Text {
  var rows: List<List<Text>> = [["driven at Hz", "ratio", "strongest patterns"]]
  for blend in study.blends {
    ratio = study.spectrum.ratio(blend.hertz).to_fixed(3)
    rows.push([format_hertz(blend.hertz), ratio, strongest(blend.shares(study.spectrum))])
  }

  unicode.format_table(rows, [:right, :right])
}

// Names up to three patterns, which after the first have at least 1% each.
pub fn strongest(shares: [Share]) -> Text {
  if shares.is_empty() { return "none: nothing moves" }
  named = 1 + shares[1..].first_items(2).count(share => share.fraction >= 0.01)
  shares[..named]
    .map(share => "{share.number} ({(100.0 * share.fraction).to_fixed(0)}%)")
    .join(", ")
}

expect [2310.44, 231.04, 23.104, 0.023104].map(hertz => format_hertz(hertz))
  == ["2310.4", "231.0", "23.10", "0.02310"]
