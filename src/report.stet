// The tables that the command prints.
import unicode
import ./study { Entry, Study }

pub fn text(study: Study) -> Text { pattern_table(study.entries) }

// Drums of everyday sizes get one decimal place, and huge ones enough to tell their pitches apart.
pub fn format_hertz(hertz: F64) -> Text {
  hertz.to_fixed((3.0 - hertz.log10().floor()).to_int_clamped(1, 20))
}

fn pattern_table(entries: [Entry]) -> Text {
  var rows: List<List<Text>> = [["pattern", "ratio", "Hz", "regions", "at the drive"]]
  for entry in entries {
    var row: List<Text> = [
      "{entry.number}",
      entry.ratio.to_fixed(3),
      format_hertz(entry.hertz),
      "{entry.regions}",
      if entry.is_driven { "moves" } else { "still" },
    ]
    if entry.twin_of is some(twin) { row.push("twin of {twin}") }
    rows.push(row)
  }

  unicode.format_table(rows, [:right, :right, :right, :right])
}

expect [2310.44, 231.04, 23.104, 0.023104].map(hertz => format_hertz(hertz))
  == ["2310.4", "231.0", "23.10", "0.02310"]
