// What the command saves, and what it won't save over. These use the helpers in main.tests.
import server/scenarios {
  check_all_or_nothing, read_file, read_file_bytes, run_command, write_file,
}
import ./fixtures

const quick = "round -n 2 --grid 300 --grains 20"

fn tom(tension: Str) -> Text {
  "# A tom\ncircle 356\n\ntension   {tension}  # the hoop takes 1000..5000\ndrive 90 0\n"
}

fn oval(grams: Str, tension: Str) -> Text {
  "ellipse 400 280\r\nweight 0 0\t{grams} 120 # paste\r\ndrive 130 -50\r\ntension {tension}"
}

// The aim is out of reach, so the tension is the range's highest.
const quick_tuning = "--aim 1=A5 -n 1 --grid 150 --grains 5"

fn with_tom(scene: fn()) {
  with_tool(() => {
    write_file("head.drum", tom("1000..5000"))
    scene()
  })
}

// The picture and the sound.

test "it saves a picture, and still prints the tables" with scenarios {
  with_tool(() => {
    expect run_command("{quick} -o sand.svg") == run_command(quick)
    expect read_file("sand.svg") is some(svg)
      and svg.starts_with("<svg ")
      and svg.ends_with("</svg>\n")
    lost = run_command("{quick} -o nowhere/sand.svg")
    expect lost.exit_code == 3 and lost.stdout == "" and lost.stderr.contains("nowhere")
  })
}

test "the saved sound is a tap of every pattern that was solved for" with scenarios {
  with_tool(() => {
    expect run_command("{quick} --sound tap.wav").exit_code == 0
    solved = fixtures.solve("circle 356; drive 60 0", 7, 300)
    expect read_file_bytes("tap.wav") == sound.wav(solved.patterns)
  })
}

test "it saves a sound, but not over the picture, and not a silent one" with scenarios {
  with_tool(() => {
    expect run_command("{quick} --sound tap.wav") == run_command(quick)
    expect read_file_bytes("tap.wav")?.size == 44 + 3 * 44_100 * 2
    expect run_command("{quick} -o both --sound ./both")
      == failure(1, "the sound would replace the picture")
    expect read_file("both") is some(svg) and svg.starts_with("<svg ")
    write_file("round", "rectangle 400 400\ndrive 199.99 199.99\n")
    expect run_command("{quick} --sound tap.wav")
      == failure(1, "a tap on the driving spot makes no sound that can be recorded")
  })
}

test "a picture that's named as another format is refused, and nothing is written" with scenarios {
  with_tool(() => {
    write_file("head.drum", "circle 356\ndrive 0 0\n")
    result = run_command("head.drum {each("-o sand.ppm", "-o Sand.PNG --sound tap.wav")}")
    expect result.exit_code == 2 and result.stdout == "" and result.stderr.contains("SVG")
    expect ["sand.ppm", "Sand.PNG", "tap.wav"].all(name => read_file_bytes(name) is none)
  })
}

test "only the end of a picture's name counts" with scenarios {
  with_tool(() => {
    write_file("head.drum", "circle 356\ndrive 0 0\n")
    expect_output(
      "head.drum -n 3 -o sand.png.svg",
      """
        pattern  ratio     Hz  regions  at the drive
              1  1.000  231.0        1  moves
              2  1.593  368.0        2  still
              3  1.593  368.0        2  still         same pitch as 2

        driven at Hz  ratio  strongest patterns
               231.0  1.000  1 (100%)

        """,
    )
    expect read_file("sand.png.svg") is some(svg) and svg.starts_with("<svg ")
  })
}

test "in any case of letters, a name either is refused or gets SVG, as its ending says"
    with scenarios {
  with_tool(() => {
    (lower, capitals) = (each("ppm", "png", "jpg", "jpeg", "pdf"), each(0, 1, 3))
    format = "{lower[..capitals].upper_ascii()}{lower[capitals..]}"
    for name in ["sand.{format}", "sand.svg.{format}", ".{format}"] {
      write_file(name, "old")
      result = run_command("{quick} --sound tap.wav --out {name}")
      expect result.exit_code == 2 and result.stdout == "" and result.stderr.contains("are SVG")
      expect read_file(name) == "old" and read_file_bytes("tap.wav") is none
    }

    for name in [format, "sand_{format}", "sand.{format}s", "sand.{format}.gif"] {
      expect run_command("{quick} -o {name}").exit_code == 0
      expect read_file(name) is some(svg) and svg.starts_with("<svg ")
    }

    // The rule is for the picture alone.
    expect run_command("{quick} --sound tap.{format}").exit_code == 0
  })
}

// The tuned drum.

test "the tuned drum is saved beside its picture, and the next tuning replaces it" with scenarios {
  with_tool(() => {
    write_file("head.drum", tom("1000..5000"))
    met = """
      pattern 1 at A3: +0 cents, met

      pattern  ratio     Hz  regions  at the drive
            1  1.000  220.0        1  moves
            2  1.593  350.5        2  moves
            3  1.593  350.5        2  still         same pitch as 2

      driven at Hz  ratio  strongest patterns
             220.0  1.000  1 (100%)
             350.5  1.593  2 (100%)

      """
    expect_output("head.drum --aim 1=A3 -n 3 -o sand.svg", "line 4: tension 2722\n{met}")
    expect read_file("sand.tuned.drum") == tom("2722")
    expect_output("sand.tuned.drum --aim 1=A3 -n 3", met)

    missed = """
      pattern 1 at Bb3: -53 cents, missed
      pattern 2 at F4: +53 cents, missed

      pattern  ratio     Hz  regions  at the drive
            1  1.000  226.0        1  moves
            2  1.593  360.1        2  moves
            3  1.593  360.1        2  still         same pitch as 2

      driven at Hz  ratio  strongest patterns
             226.0  1.000  1 (100%)
             360.1  1.593  2 (100%)

      """
    options = "--aim 1=Bb3 --aim 2=F4 -n 3"
    expect_output("head.drum {options} -o sand.svg", "line 4: tension 2873\n{missed}")
    expect read_file("sand.tuned.drum") == tom("2873")
    expect_output("sand.tuned.drum {options}", missed)
  })
}

test "the tuned drum goes in the picture's folder, and keeps its line endings" with scenarios {
  with_tool(() => {
    write_file("head.drum", oval("0..10", "1000..5000"))
    write_file("out/notes.txt", "Pictures go here.\n")
    tables = """
      pattern 1 at G3: +0 cents, met
      pattern 2 at E4: +0 cents, met

      pattern  ratio     Hz  regions  at the drive
            1  1.000  196.0        1  moves
            2  1.682  329.6        2  moves
            3  1.889  370.3        2  moves

      driven at Hz  ratio  strongest patterns
             196.0  1.000  1 (100%)
             329.6  1.682  2 (100%)
             370.3  1.889  3 (99%)

      """
    options = "--aim 1=G3 --aim 2=E4 -n 3 --grid 2500"
    chosen = "line 2: weight 0 0 3.96 120\nline 4: tension 2864\n"
    expect_output("head.drum {options} -o out/oval.2.SVG", "{chosen}{tables}")
    expect read_file("out/oval.2.tuned.drum") == oval("3.96", "2864")
    expect_output("out/oval.2.tuned.drum {options}", tables)
  })
}

test "only the picture's last ending is replaced" with scenarios {
  with_tom(() => {
    stem = each("", ".", "Sand.svg", "é.png", "in.svg/", "in.svg/../a b")
    write_file("in.svg/notes.txt", "")
    expect run_command("head.drum {quick_tuning} -o '{stem}.sVg'").exit_code == 0
    expect read_file("{stem}.tuned.drum") == tom("5000")
  })
}

test "a drum with no range isn't saved" with scenarios {
  with_tool(() => {
    write_file("head.drum", "circle 356\ndrive 90 0\n")
    expect_output(
      "head.drum --aim 1=A3 -n 3 -o sand.svg",
      """
        pattern 1 at A3: +84 cents, missed

        pattern  ratio     Hz  regions  at the drive
              1  1.000  231.0        1  moves
              2  1.593  368.0        2  moves
              3  1.593  368.0        2  still         same pitch as 2

        driven at Hz  ratio  strongest patterns
               231.0  1.000  1 (100%)
               368.0  1.593  2 (100%)

        """,
    )
    expect run_command("sand.tuned.drum")
      == failure(2, "\"sand.tuned.drum\": no such file or folder")
  })
}

test "without a range and a picture that ends in .svg, an earlier tuned drum is left alone"
    with scenarios {
  with_tom(() => {
    write_file("sand.tuned.drum", "old")
    command = each(
      "round -o sand.svg",
      "head.drum",
      "head.drum --sound sand.svg",
      "head.drum -o {each("sand", "sand.gif", "sand_svg", "sand.svgz", "sand.svg.txt", "svg")}",
    )
    expect run_command("{command} {quick_tuning}").exit_code == 0
    expect read_file("sand.tuned.drum") == "old"
  })
}

test "a drum is saved even if its aim is unsure, or its sound is refused" with scenarios {
  with_tool(() => {
    write_file("magnet", "circle 356\nweight 0 0 0..4 5\ndrive 90 0\n")
    expect run_command("magnet --aim 1=50 -n 1 --grid 300 -o sand.svg").stdout.contains("unsure")
    expect read_file("sand.tuned.drum") == "circle 356\nweight 0 0 4.00 5\ndrive 90 0\n"

    write_file("edge", "rectangle 400 400\ndrive 199.99 199.99\ntension 9..9")
    expect run_command("edge {quick_tuning} -o sand.svg --sound tap.wav").exit_code == 1
    expect read_file("sand.tuned.drum") == "rectangle 400 400\ndrive 199.99 199.99\ntension 9"
  })
}

test "the saved drum, or the chosen lines copied by hand, give the same misses, tables, sand and sound"
    with scenarios {
  with_tool(() => {
    (lines, aims) = each(
      (
        "circle 356; weight 0 0 0..9 150 # paste; drive 0 0; tension 1e3..5e3",
        "--aim 1=G3 --aim 4=2.3x",
      ),
      (
        "weight\t-40.50 +9 0..9; ; rectangle 400 300; weight 9 9 1.234; drive 70 50",
        "--aim 2=1.5x",
      ),
      (
        "tension 0..1000000; ellipse 400 280; weight 0 0 0..50 200; weight 90 0 .5..7 60; weight 0 70 0..3; drive 9 9",
        "--aim 4=A5 --aim 1=D4 --aim 2=1.6x --aim 3=2x",
      ),
    )
    options = "{aims} -n 4 --grid 400 --grains 30 -p 1.2x -p 1x -o sand.svg --sound tap.wav"
    var file = lines.split_text("; ").map(line => copy line)
    write_file("head.drum", file.join("\n"))
    tuned = run_command("head.drum {options}")
    expect tuned.exit_code == 0 and read_file("head.drum") == file.join("\n")
    (sand, tap) = (saved_sand(), read_file_bytes("tap.wav") else panic("it was saved"))
    ranges = file.count(line => line.contains(".."))
    for chosen in tuned.stdout.lines()[..ranges] {
      (number, some(line)) = chosen.trim_prefix("line ").cut_text(": ") else panic("it's a line")
      file[(number.to_int() else panic("it has a number")) - 1] = line
    }

    write_file("head.drum", file.join("\n"))
    for name in ["head.drum", "sand.tuned.drum"] {
      for output in ["sand.svg", "tap.wav"] { write_file(output, "old") }
      expect run_command("{name} {options}").stdout.lines() == tuned.stdout.lines()[ranges..]
      expect saved_sand() == sand and sand.size == 2 and read_file_bytes("tap.wav") == tap
    }
  })
}

test "the help mentions the tuned drum" with scenarios {
  with_tool(() => { expect run_command("--help").stdout.contains("X.tuned.drum") })
}

// Sparing the drum file.

test "it won't save over the drum file" with scenarios {
  with_tool(() => {
    (option, output) = each(("-o", "the picture"), ("--sound", "the sound"))
    expect run_command("{quick} {option} ./round") == failure(
      1,
      "{output} would replace ./round, which holds the drum that was read from round: give {output} another name",
    )
    expect read_file("round") == "circle 356\ndrive 60 0\n"
  })
}

test "the tuned drum never replaces the drum file, and the sound never replaces it" with scenarios {
  with_tom(() => {
    expect run_command("head.drum {quick_tuning} -o sand.svg --sound ./sand.tuned.drum")
      == failure(1, "the sound would replace the tuned drum")
    expect read_file("sand.tuned.drum") == tom("5000")

    write_file("sand.tuned.drum", tom("1000..5000"))
    expect run_command("sand.tuned.drum {quick_tuning} -o sand.svg") == failure(
      1,
      "the tuned drum would replace ./sand.tuned.drum, which holds the drum that was read from sand.tuned.drum: give the picture another name",
    )
    expect read_file("sand.tuned.drum") == tom("1000..5000")
  })
}

// This machine has no /dev/stdin, so a copy stands in for the pipe. test/run.sh uses a real one.
test "a range that's put back into the tuned drum survives, and so does the old picture"
    with scenarios {
  with_tool(() => {
    open = tom("1000..5000")
    write_file("t.tuned.drum", open)
    write_file("t.svg", "old")
    write_file("piped", open)
    result = run_command("{each("t.tuned.drum", "piped")} --aim 1=A3 -n 3 -o t.svg")
    expect read_file("t.tuned.drum") == open and read_file("t.svg") == "old"
    expect result.exit_code == 1 and result.stdout == "" and result.stderr.contains("t.tuned.drum")
    expect run_command("t.tuned.drum --aim 1=A3 -n 3").stdout.starts_with("line 4: tension 2722\n")
  })
}

test "if any output would replace the drum file, or a file with its text, nothing is written"
    with scenarios {
  with_tom(() => {
    (name, advice) = each(
      ("sand.svg", "give the picture another name"),
      ("sand.tuned.drum", "give the picture another name"),
      ("tap.wav", "give the sound another name"),
    )
    text = tom("1000..5000")
    drum_file = each("./{name}", "head.drum")
    others = each(none, some("old"))
    for output in outputs {
      if output == name {
        write_file(name, text)
      } else if others is some(old_text) {
        write_file(output, old_text)
      }
    }

    before = outputs.map(output => read_file_bytes(output))
    result = run_command("{drum_file} {quick_tuning} -o sand.svg --sound tap.wav")
    expect outputs.map(output => read_file_bytes(output)) == before
    expect result.exit_code == 1 and result.stdout == ""
    expect result.stderr.contains(name) and result.stderr.contains(advice)
  })
}

test "an output does replace a file that differs from the drum file by a byte" with scenarios {
  with_tom(() => {
    text = tom("1000..5000")
    near = each(concat([text, "\n"]), concat([text[1..]]), concat([text[..text.size - 1], [0xff]]))
    for output in outputs { write_file(output, near) }
    expect run_command("head.drum {quick_tuning} -o sand.svg --sound tap.wav").exit_code == 0
    expect outputs.all(output => read_file_bytes(output) != near)
  })
}

// Saves that fail.

test "if the tuned drum can't be saved the run fails, and if the picture can't it isn't tried"
    with scenarios {
  with_tom(() => {
    write_file("sand.tuned.drum/notes.txt", "")
    expect run_command("head.drum {quick_tuning} -o sand.svg --sound tap.wav")
      == failure(3, "\"./sand.tuned.drum\": it's a folder")
    expect read_file("sand.svg") is not none and read_file_bytes("tap.wav") is none

    write_file("other.svg/notes.txt", "")
    expect run_command("head.drum {quick_tuning} -o other.svg")
      == failure(3, "\"other.svg\": it's a folder")
    expect read_file("other.tuned.drum") is none
  })
}

test "whatever fails, the picture is the old one or the new one" with scenarios {
  with_tool(() => {
    write_file("sand.svg", "old")
    check_all_or_nothing("{quick} -o sand.svg")
  })
}

// The picture is saved first, so here it's already the new one.
test "whatever fails, the tuned drum is the old one or the new one" with scenarios {
  with_tom(() => {
    command = "head.drum {quick_tuning} -o sand.svg"
    expect run_command(command).exit_code == 0
    write_file("sand.tuned.drum", "old")
    check_all_or_nothing(command)
  })
}
