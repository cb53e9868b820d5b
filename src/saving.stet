// Where a run's outputs go, and the checks that keep each from replacing the drum file or another.
part of main

// The files that a run can save, in order. The tuned drum gets its name from the picture.
table Output | title: Str       | named_by: Str {
  picture    | "the picture"    | "the picture"
  tuned_drum | "the tuned drum" | "the picture"
  sound      | "the sound"      | "the sound"
}

// Where it goes, if this run saves it.
fn Output.place(self, options: Options, described: Drum) -> Path? {
  match self {
    :picture => options.out?.path()
    :tuned_drum => tuned_path(options.out, described)
    :sound => options.sound?.path()
  }
}

// An output that this run is to save, and where.
data Target { output: Output, path: Path }

fn targets_of(options: Options, described: Drum) -> List<Target> {
  // Each target is at its output's place, and no output that has a place is missing.
  claim every target in result {
    identical(target.output.place(options, described), target.path)
  }

  claim every output in Output.all {
    if output.place(options, described) is not none {
      any target in result { target.output == output }
    }
  }

  Output.all.filter_map(output => Target { output, path: try output.place(options, described) })
}

// Where the tuned drum goes, if it's kept: beside a picture whose name ends in .svg.
fn tuned_path(out: cli.File?, described: Drum) -> Path? {
  claim (result is not none)
    == (out is some(file)
      and file_name(file).lower_ascii().ends_with(".svg")
      and not described.ranges().is_empty())

  // It's in the picture's folder, and has the picture's name with .tuned.drum for .svg.
  claim if result is some(path) and out is some(file) {
    system.is_joined_inside(
      path.bytes,
      file.setting().parent_folder().path_text().bytes,
      file_name(file).bytes[..file_name(file).size - 4] + ".tuned.drum",
    )
  }

  picture_file = try out
  name = file_name(picture_file)
  if described.ranges().is_empty() or not name.lower_ascii().ends_with(".svg") { return none }

  // Nobody typed this name, so it goes in as data, and a save won't follow a link there.
  stem = name[..name.size - ".svg".size]
  picture_file.setting().parent_folder().inside("{stem}.tuned.drum")
    else panic("an argument has no NUL in it")
}

fn file_name(file: cli.File) -> Str {
  // It's all that follows the last slash.
  claim file.text().ends_with(result) and not result.has('/')
  claim result.size == file.text().size or file.text()[file.text().size - result.size - 1] == '/'

  (whole, after_slash) = file.text().cut_last('/')
  after_slash else whole
}

// A drum that's piped in has no name, so any ordinary file with its very text counts too.
fn DrumFile.is_at(self, path: Path) -> Bool {
  if io.is_same_file(@file.path(), path) { return true }
  stat = io.stat(path) else return false
  stat.kind is :file and stat.size == @drum.source.size and io.read(path) == @drum.source.bytes
}

fn spare_drum_file(target: Target, drum_file: DrumFile) {
  if drum_file.is_at(target.path) {
    fail Failure.refused(
      "{target.output.title} would replace {target.path.display()}, which holds the drum that was read from {drum_file.file.text()}: give {target.output.named_by} another name"
    )
  }
}

spec fn is_looked_at(place: Path?) -> Bool {
  if place is some(path) { DrumFile.is_at(_, path) called }
}

// Each save looks again, so a place that can't be looked at yet only fails the run in its turn.
fn spare_drum_file_in_advance(targets: [Target], drum_file: DrumFile) {
  claim if succeeds {
    not DrumFile.is_at returned true and every target in targets { is_looked_at(target.path) }
  }

  for target in targets {
    spare_drum_file(target, drum_file) catch io.Error(_) {}
  }
}

// Two names can't be seen to lead to one file until it exists, so this check waits for each save.
fn spare_earlier_outputs(target: Target, saved: [Target]) {
  for earlier in saved {
    is_same = io.is_same_file(earlier.path, target.path) catch e {
      fail Failure.write_failed("{e}")
    }

    if is_same {
      fail Failure.refused("{target.output.title} would replace {earlier.output.title}")
    }
  }
}

fn save(target: Target, contents: [u8], drum_file: DrumFile) {
  claim before io.save_or_print(out, _) { identical(out, target.path) }

  {
    spare_drum_file(target, drum_file)
    io.save_or_print(target.path, add => add(contents))
  } catch io.Error(e) {
    fail Failure.write_failed("{e}")
  }
}
