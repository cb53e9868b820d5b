// These tests run the real main on a simulated machine. So do those in saving.tests,
// main_aims.tests and main_round.tests, which share the helpers here.
import server/scenarios { CommandResult, read_file, read_file_bytes, run_command, write_file }

pub fn with_tool(scene: fn()) {
  scenarios.run(main, autostart: false, files: [("round", "circle 356\ndrive 60 0\n")], scene)
}

fn failure(exit_code: Int, message: Str) -> CommandResult {
  CommandResult { exit_code, stderr: "drumhead: {message}\n" }
}

const outputs = ["sand.svg", "sand.tuned.drum", "tap.wav"]

// Runs a command that has to succeed, and print just this.
pub fn expect_output(command: Str, stdout: Str) {
  expect run_command(command) == CommandResult { exit_code: 0, stdout }
}

// Runs a command that has to fail with no table and no files, and returns its message.
pub fn refusal(exit_code: Int, lines: Str, options: Str) -> Text {
  write_file("head.drum", lines.replace("; ", "\n"))
  result = run_command("head.drum -o sand.svg --sound tap.wav {options}")
  expect result.exit_code == exit_code and result.stdout == ""
  expect outputs.all(name => read_file_bytes(name) is none)
  result.stderr
}

// The lines of the saved picture that hold its sand.
fn saved_sand() -> List<Text> {
  page = read_file("sand.svg") else panic("it was saved")
  page.lines().filter(line => line.contains("class=\"sand\"")).map(line => copy line)
}

fn sand_from(options: Str) -> List<Text> {
  expect run_command("round -n 2 --grid 300 {options} -o sand.svg").exit_code == 0
  saved_sand()
}

// The tables.

// In theory the ratios are 1, 1.593, 1.593 and 2.136, and the lowest pitch is 231.0 Hz. So coarse a
// grid comes out a little flat.
test "it prints a table of pitch ratios and moving regions" with scenarios {
  with_tool(() => {
    expect_output(
      "round -n 4 --grid 1000",
      """
        pattern  ratio     Hz  regions  at the drive
              1  1.000  230.9        1  moves
              2  1.592  367.6        2  moves
              3  1.592  367.6        2  still         same pitch as 2
              4  2.130  491.8        4  moves

        driven at Hz  ratio  strongest patterns
               230.9  1.000  1 (100%)
               367.6  1.592  2 (100%)
               491.8  2.130  4 (100%)

        """,
    )
  })
}

// The shares were worked out by hand, from the Bessel functions.
test "it blends each pitch that's asked for, in that order" with scenarios {
  with_tool(() => {
    write_file("centered", "circle 356\ndrive 0 0\n")
    blends = run_command("centered -n 6 --grid 1000 -p 1.592x -p 100").stdout.cut_text("\n\n").1
    expect blends == """
      driven at Hz  ratio  strongest patterns
             367.6  1.592  1 (57%), 6 (43%)
             100.0  0.433  1 (94%), 6 (6%)

      """
  })
}

test "a drum of its own outline is driven at a ratio or a note, and tapped" with scenarios {
  with_tool(() => {
    write_file(
      "head.drum",
      """
        # A four-sided head, with putty.
        corner 0 0
        corner 400 0
        corner 340 260
        corner 50 200
        weight 250 120 2 60
        skin 300
        tension 2500
        drive 110 70
        """,
    )
    expect_output(
      "head.drum -n 5 -p 1x -p B3 -p 1.8x --sound tap.wav",
      """
        pattern  ratio     Hz  regions  at the drive
              1  1.000  205.8        1  moves
              2  1.528  314.3        2  moves
              3  1.947  400.5        2  moves
              4  2.078  427.6        3  moves
              5  2.309  475.0        4  moves

        driven at Hz  ratio  strongest patterns
               205.8  1.000  1 (100%)
               246.9  1.200  2 (66%), 1 (27%), 5 (3%)
               370.4  1.800  2 (54%), 3 (18%), 4 (17%)

        """,
    )
    expect read_file_bytes("tap.wav") is not none
  })
}

test "with no pitch asked for, it blends just those that the drive can sound" with scenarios {
  with_tool(() => {
    write_file("head.drum", "rectangle 400 270\ndrive 0 50\n")
    expect_output(
      "head.drum -n 4",
      """
        pattern  ratio     Hz  regions  at the drive
              1  1.000  240.0        1  moves
              2  1.392  334.2        2  still
              3  1.749  419.8        2  moves
              4  1.872  449.2        3  moves

        driven at Hz  ratio  strongest patterns
               240.0  1.000  1 (100%)
               419.8  1.749  3 (100%)
               449.2  1.872  4 (100%)

        """,
    )
  })
}

test "beside the rim, even the lowest pattern is motionless and stays out" with scenarios {
  with_tool(() => {
    write_file("head.drum", "circle 356\ndrive 177 0\n")
    expect_output(
      "head.drum -n 3 -p 1x",
      """
        pattern  ratio     Hz  regions  at the drive
              1  1.000  231.0        1  still
              2  1.593  368.0        2  moves
              3  1.593  368.0        2  still         same pitch as 2

        driven at Hz  ratio  strongest patterns
               231.0  1.000  2 (61%), 4 (20%), 7 (11%)

        """,
    )
  })
}

test "a drive that moves nothing is reported" with scenarios {
  with_tool(() => {
    write_file("edge", "rectangle 400 400\ndrive 199.99 199.99\n")
    expect run_command("edge -n 2 --grid 400").stdout.ends_with("1.000  none: nothing moves\n")
  })
}

// The sand.

test "each seed pours its own sand, and the same each time" with scenarios {
  with_tool(() => {
    seeds = [1, 2, 3, 0, -1, -2, 257, 4_294_967_297]
    sand = seeds.map(seed => sand_from("--grains 5 --seed={seed}"))
    expect Set.of(sand).size == seeds.size
    expect sand_from("--grains 5") == sand[0] and sand_from("--grains 5 --seed 3") == sand[2]
  })
}

test "it pours as many grains as are asked for, at each pitch" with scenarios {
  with_tool(() => {
    expect sand_from("--grains 7 -p 100 -p 1x -p 100").map(line => line.count("h0")) == [7, 7, 7]
    expect sand_from("--grains 0").map(line => line.count("h0")) == [0, 0]
  })
}

// Warnings.

// In theory pattern 7 is at 523 Hz. On this grid, one point carries nearly all of the weight.
test "it warns if a weight is too small and heavy for the grid" with scenarios {
  with_tool(() => {
    write_file("magnet", "circle 356\ndrive 125 50\nweight 0 0 5 5\n")
    expect run_command("magnet -n 7 --grid 1000").stdout.contains("Raise --grid")
  })
}

test "the saved picture has the table's warning" with scenarios {
  with_tool(() => {
    write_file("magnet", "circle 356\nweight 0 0 5 5\ndrive 90 0\n")
    warning = "Patterns from 1 up may be wrong, since their waves are too short for this grid. Raise --grid."
    expect run_command("magnet -n 2 --grid 1000 --grains 5 -o sand.svg").stdout.contains(warning)
    expect read_file("sand.svg") is some(svg) and svg.contains(warning)
  })
}

test "the warning goes by the heavier of two weights, in the table and the picture" with scenarios {
  with_tool(() => {
    write_file("head.drum", "circle 356\nweight 80 30 1 60\nweight -60 0 10\ndrive 30 -90\n")
    warning = "Patterns from 7 up may be wrong, since their waves are too short for this grid. Raise --grid."
    expect_output(
      "head.drum -n 8 -p 1x -o sand.svg",
      """
        pattern  ratio     Hz  regions  at the drive
              1  1.000  121.6        1  moves
              2  2.122  258.1        2  moves
              3  2.832  344.5        2  moves
              4  2.969  361.1        2  moves
              5  3.128  380.5        3  moves
              6  3.286  399.7        3  moves
              7  3.983  484.4        4  moves
              8  4.141  503.7        4  moves
        {warning}

        driven at Hz  ratio  strongest patterns
               121.6  1.000  1 (100%)

        """,
    )
    expect read_file("sand.svg") is some(svg) and svg.contains(">{warning}<")
  })
}

// Reading a drum and a request.

test "it says what's wrong with a drum or a request" with scenarios {
  with_tool(() => {
    write_file("typo", "circle 356\ndrive 60\n")
    write_file("strip", "rectangle 10000 1\ndrive 0 0\n")
    expect run_command("typo") == failure(1, "typo:2: expected drive X Y")
    expect run_command("strip")
      == failure(1, "the outline is too narrow for this grid: raise --grid")
    expect run_command("round -n 4000000000 --grid 100").stderr.contains("lower --patterns")
    expect run_command("round -n 4 --grid 1000 -p 2.130x").exit_code == 0
    expect run_command("round -n 4 --grid 1000 -p 500")
      == failure(1, "500Hz is above the listed patterns, which end at 491.8 Hz: raise --patterns")
    expect run_command("round -n 4 --grid 1000 -p C#5")
      == failure(1, "C#5 is above the listed patterns, which end at 491.8 Hz: raise --patterns")
    expect run_command("round -p H4").stderr.contains("such as 440 or 1.59x")
    expect run_command("x") == failure(2, "\"x\": no such file or folder")
    expect run_command("round -n 0").exit_code == 2
    expect run_command("--help").stdout.contains("usage")
  })
}

test "a crossed outline, paste up to a curved rim, or a pitch that's too high leaves no files"
    with scenarios {
  with_tool(() => {
    (lines, options, words) = each(
      ("corner 0 0; corner 300 200; corner 300 0; corner 0 200; drive 30 100", "", "crosses"),
      ("circle 356; drive 90 0; weight 0 0 5 356", "", "head.drum:3"),
      ("circle 356; drive 90 0", "-n 3 -p A4", "--patterns"),
    )
    expect refusal(1, lines, options).contains(words)
  })
}

// A thorough run damages this file, to look for a panic anywhere from reading it to saving.
test "a drum file with an outline of its own, weights and a skin goes all the way through"
    with scenarios {
  with_tool(() => {
    write_file(
      "pear",
      """
        # A pear, with a corner for its stalk.
        corner 0 180
        curve -110.5 -20
        curve 0 -120
        curve 110.5 -20

        weight 30 -40 0.5
        weight -20 10 2 60  # paste
        skin 300
        tension 2500
        drive 40 20
        """,
    )
    expect run_command(
      "pear -n 1 --grid 150 --grains 5 -p 0.9x -o sand.svg --sound tap.wav"
    ).exit_code == 0
    expect read_file("sand.svg")?.count("h0") == 5
  })
}
