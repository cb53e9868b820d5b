// The command's tables for round drums: which patterns move, and how many regions each has.
import server/scenarios { read_file, write_file }
import ./main { expect_output, with_tool }

test "a round drum with paste in its middle, driven there, has plates for its rings alone"
    with scenarios {
  with_tool(() => {
    outline = each("circle 254", "ellipse 254 254")
    write_file("head.drum", "{outline}\nweight 0 0 6.7 138\ndrive 0 0\n")
    expect_output(
      "head.drum -o sand.svg",
      """
        pattern  ratio     Hz  regions  at the drive
              1  1.000  214.5        1  moves
              2  1.729  370.9        2  still
              3  1.729  370.9        2  still         same pitch as 2
              4  2.478  531.6        4  still
              5  2.478  531.7        4  still         same pitch as 4
              6  2.613  560.5        2  moves
              7  3.250  697.3        6  still
              8  3.250  697.3        6  still         same pitch as 7
              9  3.385  726.3        4  still
             10  3.385  726.3        4  still         same pitch as 9
             11  4.038  866.3        8  still
             12  4.039  866.5        8  still         same pitch as 11

        driven at Hz  ratio  strongest patterns
               214.5  1.000  1 (100%)
               560.5  2.613  6 (100%)

        """,
    )
    expect read_file("sand.svg") is some(svg)
      and svg.count("class=\"sand\"") == 2
      and not svg.contains("may be wrong")
  })
}

test "a round drum whose drive or paste is off center moves in other patterns too" with scenarios {
  with_tool(() => {
    write_file("head.drum", "circle 254\nweight 0 0 6.7 138\ndrive 60 0\n")
    expect_output(
      "head.drum -n 6 -p 1x",
      """
        pattern  ratio     Hz  regions  at the drive
              1  1.000  214.5        1  moves
              2  1.729  370.9        2  moves
              3  1.729  370.9        2  still         same pitch as 2
              4  2.478  531.6        4  still
              5  2.478  531.7        4  moves         same pitch as 4
              6  2.613  560.5        2  moves

        driven at Hz  ratio  strongest patterns
               214.5  1.000  1 (100%)

        """,
    )

    write_file("head.drum", "circle 254\nweight 20 0 6.7 138\ndrive 0 0\n")
    expect_output(
      "head.drum -n 6",
      """
        pattern  ratio     Hz  regions  at the drive
              1  1.000  216.6        1  moves
              2  1.725  373.6        2  still
              3  1.727  374.1        2  moves
              4  2.465  533.9        4  moves
              5  2.465  534.0        4  still         same pitch as 4
              6  2.581  559.1        2  moves

        driven at Hz  ratio  strongest patterns
               216.6  1.000  1 (100%)
               374.1  1.727  3 (100%)
               533.9  2.465  6 (66%), 4 (33%)
               559.1  2.581  6 (100%)

        """,
    )
  })
}

test "a round drum's pattern keeps its regions beside one of rings" with scenarios {
  with_tool(() => {
    write_file("head.drum", "circle 356\nweight 0 0 11.7 200\ndrive 125 50\n")
    expect_output(
      "head.drum -p 1x",
      """
        pattern  ratio     Hz  regions  at the drive
              1  1.000  159.6        1  moves
              2  1.709  272.7        2  moves
              3  1.709  272.7        2  still         same pitch as 2
              4  2.430  387.8        4  moves
              5  2.430  387.8        4  moves         same pitch as 4
              6  2.572  410.3        2  moves
              7  3.170  505.8        6  moves
              8  3.170  505.8        6  still         same pitch as 7
              9  3.327  530.9        4  moves
             10  3.327  530.9        4  still         same pitch as 9
             11  3.923  625.9        8  moves
             12  3.924  626.2        8  moves         same pitch as 11

        driven at Hz  ratio  strongest patterns
               159.6  1.000  1 (100%)

        """,
    )
  })
}

test "a round drum's patterns with one and three still diameters keep their regions"
    with scenarios {
  with_tool(() => {
    write_file("head.drum", "circle 356\nweight 0 0 12.6 60\nweight 0 0 16.9 40\ndrive 0 0\n")
    expect_output(
      "head.drum",
      """
        pattern  ratio     Hz  regions  at the drive
              1  1.000  81.47        1  moves
              2  2.648  215.7        2  still
              3  2.648  215.7        2  still         same pitch as 2
              4  3.630  295.7        2  moves
              5  4.343  353.8        4  still
              6  4.345  354.0        4  still         same pitch as 5
              7  4.633  377.5        4  still
              8  4.633  377.5        4  still         same pitch as 7
              9  4.728  385.2        3  moves
             10  5.922  482.5        6  still
             11  5.922  482.5        6  still         same pitch as 10
             12  5.942  484.1        6  still

        driven at Hz  ratio  strongest patterns
               81.47  1.000  1 (100%)
               295.7  3.630  4 (100%)
               385.2  4.728  9 (100%)

        """,
    )
  })
}
