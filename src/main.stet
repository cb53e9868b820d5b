// The command. Only this module, with its part saving.stet, reads or writes anything.
part saving

import cli
import io
import system
import ./aim { Aim }
import ./drum { Drum, Mistake }
import ./picture
import ./pitch { Pitch }
import ./report
import ./sound
import ./spectrum { SolveError }
import ./study { PitchTooHigh, Study }
import ./tuning

type Count = u32 where it >= 1, "has to be at least 1"

const other_formats: List<Text> = [".ppm", ".png", ".jpg", ".jpeg", ".pdf"]

fn names_another_format(file: cli.File?) -> Bool {
  file is some(named) and other_formats.any(ending => named.text().lower_ascii().ends_with(ending))
}

fn repeats_a_pattern(aims: [Aim]) -> Bool { Set.of(aims.map(aim => aim.number)).size < aims.size }

type Aims = List<Aim>
  where not repeats_a_pattern(it), "is given twice for one pattern",
    not it.any(aim => aim.number == 1 and aim.is_ratio()),
    "can't be a ratio for pattern 1, which is always 1x"

// Finds the vibration patterns of a drumhead, and where sand would gather on it.
data Options {
  drum: cli.File,
  out: cli.File?,        // where to save the SVG. With ranges, X.svg also gives X.tuned.drum
  sound: cli.File?,      // where to save a tap on the driving spot, as WAV
  pitches: List<Pitch>,  // a pitch to drive it at: 440 (Hz), A4, or 1.59x the lowest
  aims: Aims,            // a pitch that pattern N should have: 1=D4, 1=294 or 2=1.5x
  patterns: Count = 12,  // how many patterns to list
  grid: Count = 10_000,  // about how many grid points to lay over the skin
  grains: u32 = 9000,    // how many grains of sand to pour for each pitch
  seed: Int = 1,         // another seed pours the sand another way
} where not names_another_format(out), "pictures are SVG, so end the name after --out with .svg"

Options is cli.Cli {
  drum as "DRUM",
  out as "-o --out FILE",
  sound as "--sound FILE",
  pitches as "-p --pitch PITCH",
  aims as "--aim N=PITCH",
  patterns as "-n --patterns N",
  grid as "--grid POINTS"
}

// The ways that a run can fail. Each one holds the message for the user.
type Failure = refused(Text) | read_failed(Text) | write_failed(Text)

// A run never writes over the drum file. Before each save it has found that the two aren't one
// file, and that no ordinary file there holds the text that was read.
claim never uses files except [io.read_text, io.is_same_file, io.stat, io.read, io.save_or_print]

claim before io.save_or_print(out, _) {
  out is some(path) and every io.read_text(drum_file, _) returned text {
    last io.is_same_file(drum_file, path) returned false and is_seen_to_differ(path, text)
  }
}

spec fn is_seen_to_differ(path: Path, text: Str) -> Bool {
  last io.stat(path) returned found
    and if found is some(stat) {
      stat.kind is not :file
        or stat.size != text.size
        or last io.read(path, _) returned held and held != text.bytes
    }
}

// Every save goes through `save`, so that `run` can say where they all go.
claim never uses files except [io.read_text, io.is_same_file, io.stat, io.read, save]

// A drum as it was described, and the file that it was read from.
data DrumFile { file: cli.File, drum: Drum }

fn read_drum(file: cli.File) -> DrumFile {
  text = io.read_text(file.path()) catch e { fail Failure.read_failed("{e}") }
  described = drum.parse(text) catch e {
    place = if e.line is some(line) { "{file.text()}:{line}" } else { "{file.text()}" }
    fail Failure.refused("{place}: {e.message}")
  }

  DrumFile { file, drum: described }
}

fn advice(error: SolveError) -> Text {
  match error {
    :too_narrow => "the outline is too narrow for this grid: raise --grid"
    :too_coarse(needed) => "that many patterns need {needed} grid points inside the outline: raise --grid, or lower --patterns"
    :too_heavy => "the weights are too heavy beside the skin for the pitches to be worked out"
  }
}

fn tune_and_study(described: Drum, options: Options) -> Study {
  {
    tuned = tuning.tune(described, options.aims, options.patterns, options.grid)
    Study(tuned, options.patterns, options.grid, options.pitches, options.aims)
  } catch e {
    fail Failure.refused(match e {
      SolveError(error) => advice(error)
      PitchTooHigh(error) => "{error.pitch} is above the listed patterns, which end at {report.format_hertz(error.highest_hertz)} Hz: raise --patterns"
    })
  }
}

fn contents_of(output: Output, study: Study, options: Options) -> List<u8> {
  match output {
    :picture => {
      plates = study.pour(options.grains, options.seed)
      picture.svg(study, plates, file_name(options.drum)).into_bytes()
    }
    :tuned_drum => study.drum.tuned_text().into_bytes()
    :sound => sound.wav(study.spectrum.patterns) catch _ {
      fail Failure.refused("a tap on the driving spot makes no sound that can be recorded")
    }
  }
}

spec fn is_named(path: Path, option: cli.File?) -> Bool {
  option is some(file) and identical(path, file.path())
}

fn run(options: Options) {
  // What's studied is the drum that was read, changed only by a choice from each of its ranges. It
  // has the patterns, grid, pitches and aims that were asked for.
  claim before Study.new(studied, listed, points, pitches, aims) {
    listed == options.patterns
      and points == options.grid
      and identical(pitches, options.pitches[..])
      and identical(aims, options.aims[..])
      and every read_drum(_) returned given { studied.is_tuned_from(given.drum) }
  }

  // What's drawn is all the sand that was asked for, poured with the seed that was asked for.
  claim before picture.svg(drawn, plates, _) { drawn.is_poured(plates, options.grains) }
  claim before Study.pour(_, _, seed) { seed == options.seed }

  // It saves only to the two files that were named, and the studied drum's text beside the picture.
  claim before save(target, contents, _) {
    is_named(target.path, options.out)
      or is_named(target.path, options.sound)
      or any Study.new(_, _, _, _, _) returned made {
        contents == made.drum.tuned_text().bytes and any read_drum(_) returned given {
          identical(tuned_path(options.out, given.drum), target.path)
        }
      }
  }

  // Before anything is saved, every output has been looked at, and none was the drum file.
  claim before save(_, _, _) {
    not DrumFile.is_at returned true
      and is_looked_at(options.out?.path())
      and is_looked_at(options.sound?.path())
      and every read_drum(_) returned given { is_looked_at(tuned_path(options.out, given.drum)) }
  }

  drum_file = read_drum(options.drum)
  if tuning.objection(drum_file.drum, options.aims, options.patterns) is some(message) {
    fail Failure.refused(message)
  }

  targets = targets_of(options, drum_file.drum)
  spare_drum_file_in_advance(targets, drum_file)

  study = tune_and_study(drum_file.drum, options)
  for index, target in targets {
    spare_earlier_outputs(target, targets[..index])
    save(target, contents_of(target.output, study, options), drum_file)
  }

  io.with_stdout(print => print(report.text(study))) catch e {
    fail Failure.write_failed("the output is incomplete: {e.text()}")
  }
}

// Prints the message on standard error, with any control characters escaped, and returns the code.
fn report_error(exit_code: u8, message: Str) -> u8 {
  io.report(exit_code, "drumhead: {system.unquoted_line(message)}")
}

fn main() -> u8 {
  options = cli.read<Options>("drumhead") catch e { return cli.report(e) }
  run(options) catch failure {
    return match failure {
      :refused(message) => report_error(1, message)
      :read_failed(message) => report_error(2, message)
      :write_failed(message) => report_error(3, message)
    }
  }

  0
}
