// The command's aims and ranges, from its options to what it prints.
import server/scenarios { read_file, run_command, write_file }
import ./main { expect_output, refusal, with_tool }

// Verdicts.

test "aims with no ranges just report the misses" with scenarios {
  with_tool(() => {
    write_file("head.drum", "ellipse 254 254\nweight 0 0 6.7 138\ndrive 0 0\n")
    expect_output(
      "head.drum --aim 1=210 --aim 2=2x",
      """
        pattern 1 at 210: +37 cents, missed
        pattern 2 at 2x: -252 cents, missed

        {run_command("head.drum").stdout}
        """,
    )
  })
}

// The pitches are 230.9, 367.6, 367.6 and 491.8 Hz.
test "aims are shown as they were typed, in that order" with scenarios {
  with_tool(() => {
    result = run_command("round -n 4 --grid 1000 --aim 4=B4 --aim 1=230.90hz --aim 2=1.590X")
    expect result.stdout.starts_with("""
      pattern 4 at B4: -7 cents, missed
      pattern 1 at 230.90hz: +0 cents, met
      pattern 2 at 1.590X: +2 cents, met

      pattern  ratio
      """)
  })
}

test "an aim is unsure just if its own pattern's waves are short, however near it is"
    with scenarios {
  with_tool(() => {
    write_file("head.drum", "circle 356\nweight 80 30 1 60\nweight -60 0 10\ndrive 30 -90\n")
    result =
      run_command("head.drum -n 8 -p 1x --aim 1=121.6 --aim 6=399.7 --aim 7=484.4 --aim 8=100")
    expect result.exit_code == 0 and result.stdout.contains("Patterns from 7 up")
    expect result.stdout.lines()[..4] == [
      "pattern 1 at 121.6: +1 cents, met",
      "pattern 6 at 399.7: +0 cents, unsure",
      "pattern 7 at 484.4: +0 cents, unsure",
      "pattern 8 at 100: +2799 cents, unsure",
    ]
  })
}

// In theory pattern 9 is at 592 Hz with this tension. Under the weight, its waves are 10 steps
// long.
test "an aim that the grid can't settle is unsure, though its pattern isn't warned of"
    with scenarios {
  with_tool(() => {
    write_file("head.drum", "circle 356\nweight 0 0 10 40\ndrive 90 0\ntension 1000..6000\n")
    expect_output(
      "head.drum --aim 9=D5 -n 9 -p 1x",
      """
        line 4: tension 3194
        pattern 9 at D5: +0 cents, unsure

        pattern  ratio     Hz  regions  at the drive
              1  1.000  129.9        1  moves
              2  2.615  339.7        2  moves
              3  2.615  339.7        2  still         same pitch as 2
              4  2.619  340.2        2  moves
              5  3.242  421.1        4  moves
              6  3.242  421.1        4  still         same pitch as 5
              7  3.905  507.2        4  moves
              8  3.905  507.2        4  still         same pitch as 7
              9  4.521  587.3        3  moves

        driven at Hz  ratio  strongest patterns
               129.9  1.000  1 (100%)

        """,
    )
  })
}

test "a paste that's too small and heavy for the grid leaves its aim unsure" with scenarios {
  with_tool(() => {
    write_file("head.drum", "circle 356\nweight 0 0 0..4 5\ndrive 90 0\n")
    expect_output(
      "head.drum --aim 1=147 -n 2 --grid 2500",
      """
        line 2: weight 0 0 4.00 5
        pattern 1 at 147: +51 cents, unsure

        pattern  ratio     Hz  regions  at the drive
              1  1.000  151.4        1  moves
              2  1.943  294.1        2  moves
        Patterns from 1 up may be wrong, since their waves are too short for this grid. Raise --grid.

        driven at Hz  ratio  strongest patterns
               151.4  1.000  1 (100%)
               294.1  1.943  2 (100%)

        """,
    )
  })
}

// Choices.

test "it finds the tension for a note, and shows the drum at that tension" with scenarios {
  with_tool(() => {
    write_file(
      "head.drum",
      "# A tom\ncircle 356\ntension   1000..5000  # what the hoop can take\ndrive 90 0\n",
    )
    expect_output(
      "head.drum --aim 1=A3 -n 3 -p A3 -p F#3 -o sand.svg",
      """
        line 3: tension 2722
        pattern 1 at A3: +0 cents, met

        pattern  ratio     Hz  regions  at the drive
              1  1.000  220.0        1  moves
              2  1.593  350.5        2  moves
              3  1.593  350.5        2  still         same pitch as 2

        driven at Hz  ratio  strongest patterns
               220.0  1.000  1 (100%)
               185.0  0.841  1 (92%), 2 (6%), 4 (1%)

        """,
    )
    expect read_file("sand.svg") is some(svg)
      and svg.contains(">line 3: tension 2722<")
      and svg.contains(" at 2722 N/m.")
  })
}

test "two aims that pull the tension apart share the miss" with scenarios {
  with_tool(() => {
    write_file("head.drum", "circle 356\ntension 1000..5000\ndrive 90 0\n")
    expect_output(
      "head.drum --aim 2=F4 --aim 1=Bb3 -n 3",
      """
        line 2: tension 2873
        pattern 2 at F4: +53 cents, missed
        pattern 1 at Bb3: -53 cents, missed

        pattern  ratio     Hz  regions  at the drive
              1  1.000  226.0        1  moves
              2  1.593  360.1        2  moves
              3  1.593  360.1        2  still         same pitch as 2

        driven at Hz  ratio  strongest patterns
               226.0  1.000  1 (100%)
               360.1  1.593  2 (100%)

        """,
    )
  })
}

test "it finds the paste for a ratio" with scenarios {
  with_tool(() => {
    write_file("head.drum", "circle 356\nweight 90 0 0..12 60\ndrive 30 -90\n")
    expect_output(
      "head.drum --aim 2=1.6x -n 3 --grid 2500",
      """
        line 2: weight 90 0 5.70 60
        pattern 2 at 1.6x: +0 cents, met

        pattern  ratio     Hz  regions  at the drive
              1  1.000  175.9        1  moves
              2  1.600  281.4        2  moves
              3  2.031  357.3        2  moves

        driven at Hz  ratio  strongest patterns
               175.9  1.000  1 (100%)
               281.4  1.600  2 (100%)
               357.3  2.031  3 (100%)

        """,
    )
  })
}

test "it finds a tension and a paste together" with scenarios {
  with_tool(() => {
    write_file(
      "head.drum",
      "ellipse 400 280\ntension 1000..5000\nweight 0 0 0..10 120\ndrive 130 -50\n",
    )
    expect_output(
      "head.drum --aim 1=G3 --aim 2=E4 -n 3 --grid 2500 -p 1x -p E4",
      """
        line 2: tension 2864
        line 3: weight 0 0 3.96 120
        pattern 1 at G3: +0 cents, met
        pattern 2 at E4: +0 cents, met

        pattern  ratio     Hz  regions  at the drive
              1  1.000  196.0        1  moves
              2  1.682  329.6        2  moves
              3  1.889  370.3        2  moves

        driven at Hz  ratio  strongest patterns
               196.0  1.000  1 (100%)
               329.6  1.682  2 (100%)

        """,
    )
  })
}

// Refusals.

test "aims that make no sense are a wrong option" with scenarios {
  with_tool(() => {
    (aims, words) = each(
      ("--aim A3", "such as 1=D4"),
      ("--aim 0=A3", "such as 1=D4"),
      ("--aim 1=H3", "such as 1=D4"),
      ("--aim 2=F4 --aim 1=A3 --aim 02=F4", "twice for one pattern"),
      ("--aim 1=2x", "ratio for pattern 1"),
      ("--aim 99=A3 --aim 1=1x", "ratio for pattern 1"),
    )
    message = refusal(2, "circle 356; weight 0 0 0..10 120; drive 90 0", aims)
    expect message.contains("--aim") and message.contains(words)
  })
}

test "an aim has to be at a listed pattern" with scenarios {
  with_tool(() => {
    expect refusal(1, "circle 356; drive 90 0", "-n 3 --aim 4=A4 --aim 1=A3")
      == "drumhead: an aim is at pattern 4, but the listed patterns end at 3: raise --patterns\n"
  })
}

test "each range needs an aim" with scenarios {
  with_tool(() => {
    expect refusal(
      1,
      "circle 356; tension 1000..5000; weight 0 0 0..10 120; drive 90 0",
      "--aim 1=A3",
    )
      == "drumhead: the drum has 2 ranges and 1 aim: add an --aim, or put a number in place of a range\n"
  })
}

test "a range of tension needs an aim that isn't a ratio" with scenarios {
  with_tool(() => {
    drum = "circle 356; tension 1000..5000; drive 90 0"
    expect refusal(1, drum, "")
      == "drumhead: the drum has 1 range and 0 aims: add an --aim, or put a number in place of a range\n"
    expect refusal(1, drum, "--aim 2=1.5x --aim 4=2x")
      == "drumhead: tension changes no ratio: aim at a note or at Hz too, or put a number in place of the range on line 2\n"
  })
}

test "a range that's refused has its line named" with scenarios {
  with_tool(() => {
    range = each("0..0", "5..2", "-1..5", "0..1000001", "0..259")
    expect refusal(1, "circle 356; drive 90 0; weight 0 0 {range}", "--aim 1=A3")
      .starts_with("drumhead: head.drum:3: ")
    expect refusal(1, "circle 356; drive 90 0{"; weight 0 0 0..5".repeat(4)}", "--aim 1=A3")
      .starts_with("drumhead: head.drum:6: only three weights")
  })
}
