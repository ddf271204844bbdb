// These tests run the real main on a simulated machine.
import random
import server/scenarios { CommandResult, run_command, write_file }
import ./end_to_end/shores { bluff, decade_rows, groin, surveys }
import ./end_to_end/tool { expect_rows, header, output_header, with_tool }
import ./end_to_end/wording {
  already_level, far_horizon, no_acceleration, out_of_reach, poor_fit, poorly_known, slowing_down,
  turned_around,
}

const line_row = "a,4,1990,2020,linear,-1.000000,0.089443,-1.000000,0.089443,0.000000,,1.000000,"
  + "-1.000000,0.089443,17.000000,,,\n"

test "a file and standard input give the same" with scenarios {
  input = header + decade_rows("a", [101.0, 89.0, 79.0, 71.0], 2.0)
  with_tool(() => {
    write_file("in.csv", input)
    expected = CommandResult { stdout: output_header + line_row }
    expect run_command("in.csv") == expected
    expect run_command("-", input: input) == expected
  })
}

test "a parabola, with every model's AICc" with scenarios {
  expect_rows(
    "",
    decade_rows("b", [100.0, 96.0, 84.0, 64.0, 36.0], 2.0),
    "b,5,1980,2020,accelerating,-1.600000,0.063246,-3.200000,0.222967,-0.080000,0.010690,0.000000,"
      + "-1.600000,0.273252,66.000000,30.000000,86.000000,\n",
  )
}

test "a jump is flagged, and its zeros have no sign" with scenarios {
  expect_rows(
    "",
    decade_rows("c", [50.0, 19.0, 20.0, 21.0, 20.0], 2.0),
    "c,5,1980,2020,saturating,-0.750000,0.055902,0.000000,,0.000000,,0.500000,"
      + "-0.580000,0.358515,106.400000,62.114286,30.500000,"
      + "already level at the second vintage: the latest rate is not measured\n",
  )
}

test "a near jump doesn't pass for a shoreline that's known to be still" with scenarios {
  with_tool(() => {
    near_jump = decade_rows("d", [50.0, 20.1, 20.0, 20.0, 20.0], 2.0)
    gradual = decade_rows("e", [160.0, 80.0, 40.0, 20.0, 10.0], 2.0)
    rows = run_command("", input: header + near_jump + gradual).stdout.lines()
    expect rows[1].contains(",saturating,") and rows[1].contains(",0.000000,0.000000,")
    expect rows[1].contains("the latest rate is less sure than its standard error says")
    expect rows[2].contains(",saturating,") and rows[2].ends_with(",")
  })
}

test "a retreat that leveled off isn't shown as an advance without a warning" with scenarios {
  expect_rows(
    "",
    surveys("cove", [279.0, 245.0, 222.0, 204.0, 208.0, 204.0, 204.0, 204.0]),
    "cove,8,1938,2022,accelerating,-0.811787,0.083291,0.217407,0.095406,0.024505,0.003586,"
      + "4.885759,-0.346311,0.140564,57.988253,16.885759,17.057080,{turned_around}\n",
  )
}

test "each way that a parabola bends, with the line's error from the line's own scatter"
    with scenarios {
  expect_rows(
    "",
    decade_rows("slowing", [200.0, 178.0, 160.0, 146.0, 136.0, 130.0])
      + decade_rows("building", [130.0, 152.0, 170.0, 184.0, 194.0, 200.0])
      + decade_rows("stopped", [150.0, 132.0, 118.0, 108.0, 102.0, 100.0])
      + decade_rows("back", [100.0, 116.0, 124.0, 124.0, 116.0, 100.0])
      + decade_rows("early", [100.0, 106.0, 106.0, 100.0, 88.0, 70.0])
      + decade_rows("faster", [200.0, 194.0, 184.0, 170.0, 152.0, 130.0]),
    "slowing,6,1970,2020,accelerating,-1.400000,0.023905,-0.400000,0.085252,0.040000,0.003273,"
      + "0.000000,-1.400000,0.146059,157.333333,18.000000,20.264614,{slowing_down}\n"
      + "building,6,1970,2020,accelerating,1.400000,0.023905,0.400000,0.085252,-0.040000,0.003273,"
      + "0.000000,1.400000,0.146059,157.333333,18.000000,20.264614,{slowing_down}\n"
      + "stopped,6,1970,2020,accelerating,-1.000000,0.023905,0.000000,0.085252,0.040000,0.003273,"
      + "0.000000,-1.000000,0.146059,157.333333,18.000000,22.286333,{slowing_down}\n"
      + "back,6,1970,2020,accelerating,0.000000,0.023905,-2.000000,0.085252,-0.080000,0.003273,"
      + "0.000000,0.000000,0.292119,605.333333,18.000000,402.000000,{turned_around}\n"
      + "early,6,1970,2020,accelerating,-0.600000,0.023905,-2.100000,0.085252,-0.060000,0.003273,"
      + "0.000000,-0.600000,0.219089,344.000000,18.000000,354.000000,\n"
      + "faster,6,1970,2020,accelerating,-1.400000,0.023905,-2.400000,0.085252,-0.040000,0.003273,"
      + "0.000000,-1.400000,0.146059,157.333333,18.000000,167.333333,\n",
  )
}

// Each is an exact parabola, so rounding errors mustn't decide which side of a rule it's on.
test "an accelerating row's note goes by its printed rates" with scenarios {
  (mean, latest, note) = each(
    (-1.4, -2.4, ""),
    (-1.4, -0.4, slowing_down),
    (-1.0, -0.0000004, slowing_down),
    (-1.0, 0.0000004, slowing_down),
    (-1.0, 0.0000006, turned_around),
    (-0.0000004, -2.0, turned_around),
    (-0.0000006, -2.0, ""),
    (-0.5, 2.0, turned_around),
  )

  side = each(-1.0, 1.0)
  positions = [0.0, 10.0, 20.0, 30.0, 40.0, 50.0].map(t => {
    side * (mean * t + (latest - mean) * t * (t / 50.0 - 1.0))
  })

  with_tool(() => {
    row = run_command("", input: header + decade_rows("p", positions, 2.0)).stdout.lines()[1]
    expect row.contains(",accelerating,") and row.ends_with(",{note}")
  })
}

test "a beach that swings doesn't get the standard errors of a perfect fit" with scenarios {
  expect_rows(
    "",
    surveys("beach", [202.0, 186.0, 174.0, 174.0, 154.0, 165.0, 167.0, 159.0]),
    "beach,8,1938,2022,linear,-0.320566,0.145285,-0.320566,0.145285,0.000000,,55.111807,"
      + "-0.320566,0.145285,61.511807,66.528808,65.961461,{poor_fit}\n",
  )
}

test "an error is never narrowed, and a fit is only poor if it's over the limit" with scenarios {
  expect_rows(
    "",
    decade_rows("close", [100.0, 95.0, 90.0, 85.0, 80.0, 75.0])
      + decade_rows("edge", [102.0, 93.0, 90.0, 85.0, 78.0, 77.0])
      + decade_rows("over", [102.1, 92.9, 90.0, 85.0, 77.9, 77.1]),
    "close,6,1970,2020,linear,-0.500000,0.023905,-0.500000,0.023905,0.000000,,"
      + "0.000000,-0.500000,0.023905,8.000000,18.000000,18.000000,\n"
      + "edge,6,1970,2020,linear,-0.500000,0.047809,-0.500000,0.047809,0.000000,,"
      + "16.000000,-0.500000,0.047809,24.000000,27.142857,27.124011,\n"
      + "over,6,1970,2020,linear,-0.500000,0.050200,-0.500000,0.050200,0.000000,,"
      + "17.640000,-0.500000,0.050200,25.640000,28.080000,28.057075,{poor_fit}\n",
  )
}

// The line misses four of the positions by `miss`, and the limit is 16.
test "a poor fit goes by the printed chi-square" with scenarios {
  (chi_square, printed, note) =
    each((16.0000004, "16.000000", ""), (16.0000006, "16.000001", poor_fit))
  miss = (chi_square / 4.0).sqrt()
  input = header + decade_rows("edge", [miss, -miss, 0.0, 0.0, -miss, miss])
  with_tool(() => {
    row = run_command("", input: input).stdout.lines()[1]
    expect row.contains(",,{printed},") and row.ends_with(",{note}")
  })
}

test "a curve's warning goes by its widened error, and a poor fit is noted last" with scenarios {
  expect_rows(
    "",
    surveys("swing", [280.0, 230.0, 223.0, 206.0, 197.0, 202.0, 210.0, 209.0])
      + surveys("vague", [273.0, 237.0, 216.0, 217.0, 208.0, 201.0, 210.0, 203.0]),
    "swing,8,1938,2022,accelerating,-0.686486,0.209587,0.633287,0.240074,0.031423,0.009023,"
      + "31.659811,-0.089588,0.203810,114.856756,43.659811,61.238135,{turned_around}; {poor_fit}\n"
      + "vague,8,1938,2022,saturating,-0.800214,0.317644,-0.098124,0.119606,0.003903,0.002687,"
      + "42.277429,-0.361026,0.157486,71.156930,60.239334,54.277429,{poorly_known}; {poor_fit}\n",
  )
}

test "four rows in three years are reported without a fit" with scenarios {
  expect_rows(
    "",
    decade_rows("\"Pier, 007\"", [3.0, 2.0, 1.0], 2.0) + "\"Pier, 007\",2010,2.5,1\n",
    "\"Pier, 007\",3,2000,2020,none,,,,,,,,,,,,,too few distinct years for any model\n",
  )
}

test "no rows give just the header" with scenarios { expect_rows("", "", "") }

test "a breakdown exits with 1, and the other transects are still reported" with scenarios {
  input = header
    + decade_rows("z", [0.0, 1e200, 0.0, 0.0], 2.0)
    + decade_rows("a", [101.0, 89.0, 79.0, 71.0], 2.0)
  with_tool(() => {
    expect run_command("", input: input) == CommandResult {
      exit_code: 1,
      stdout: output_header
        + "z,4,1990,2020,none,,,,,,,,,,,,,"
        + "the linear fit failed: the numbers are too extreme to calculate with\n"
        + line_row,
      stderr: "retreat-fit: the fit failed for 1 of the transects: see the note column\n",
    }
  })
}

fn refusal(message: Str) -> CommandResult {
  CommandResult { exit_code: 2, stderr: "retreat-fit: {message}\n" }
}

test "bad input exits with 2, and prints no rates" with scenarios {
  with_tool(() => {
    expect run_command(
      "",
      input: header + decade_rows("a", [4.0, 3.0, 2.0, 1.0], 2.0) + "b,1990,1,0\n",
    ) == refusal("uncertainty: has to be a number above zero, on line 6")
    expect run_command("gone.csv") == refusal("\"gone.csv\": no such file or folder")
    write_file("latin1.csv", [u8(0xe9)])
    expect run_command("latin1.csv") == refusal("the input isn't UTF-8")
  })
}

test "a joined table is fitted, though it repeats headings that aren't read" with scenarios {
  input = "id,transect,year,position,uncertainty,source,ID,source\n"
    + "1,spit,1955,96.3,5,photo,1,lidar\n"
    + "2,spit,1988,81.5,3,photo,2,lidar\n"
    + "3,spit,2004,72,1.5,photo,3,lidar\n"
    + "4,spit,2004,72,1.5,photo,4,lidar\n"
    + "5,spit,2021,65.2,0.5,photo,5,lidar\n"
  with_tool(() => {
    expect run_command("", input: input) == CommandResult {
      stdout: output_header
        + "spit,4,1955,2021,linear,-0.446652,0.046569,-0.446652,0.046569,0.000000,,0.891542,"
        + "-0.446652,0.046569,16.891542,,,\n",
    }
  })
}

test "a repeat of a heading that's read is refused by name" with scenarios {
  with_tool(() => {
    expect run_command(
      "",
      input: "transect,year,position,uncertainty,Year\nspit,1955,96.3,5,1956\n",
    ) == refusal("the header has more than one column called year")
  })
}

test "a second file is refused, and not ignored" with scenarios {
  with_tool(() => {
    write_file("in.csv", header + bluff)
    expect run_command("in.csv in.csv")
      == refusal("too many arguments for [FILE]: expected at most 1 (see --help)")
  })
}

test "a line for each model, and none without a fit" with scenarios {
  expect_rows(
    "--horizon 2070 --baseline land",
    bluff
      + "groin,1955,148.0,5\ngroin,1972,112.5,4\ngroin,1988,101.2,3\ngroin,2004,94.6,1.5\n"
      + "groin,2012,94.1,1\ngroin,2021,93.0,0.5\n"
      + "spit,1955,96.3,5\nspit,1988,81.5,3\nspit,2004,72.0,1.5\nspit,2004,74.1,3\n"
      + "spit,2021,65.2,0.5\n"
      + "inlet,1988,40.2,3\ninlet,2004,37.7,1.5\ninlet,2021,31.0,0.5\n",
    "bluff,6,1938,2021,accelerating,-0.971012,0.066537,-1.792343,0.097833,-0.019791,0.003431,"
      + "0.032788,-1.277509,0.115517,41.296637,18.032788,51.296637,"
      + "20.711429,8.859000,2.993428,129.306572,accelerating,\n"
      + "groin,6,1955,2021,saturating,-0.831794,0.074311,-0.074093,0.033342,0.004230,0.001216,"
      + "0.292453,-0.426965,0.153044,58.214129,23.290302,18.292453,"
      + "91.794377,0.984502,89.825373,3.174627,saturating,\n"
      + "spit,4,1955,2021,linear,-0.462465,0.049808,-0.462465,0.049808,0.000000,,0.352003,"
      + "-0.462465,0.049808,16.352003,,,"
      + "42.492873,2.647728,37.197418,28.002582,linear,{no_acceleration}\n"
      + "inlet,3,1988,2021,none,,,,,,,,,,,,,,,,,,too few distinct years for any model\n",
  )
}

test "with the baseline at sea, larger positions are landward" with scenarios {
  expect_rows(
    "--horizon 2070 --baseline sea",
    "bluff,1938,287.6,7.5\nbluff,1955,292.1,5\nbluff,1972,303.9,4\nbluff,1988,319.0,3\n"
      + "bluff,2004,340.2,1.5\nbluff,2021,367.7,0.5\n"
      + "steady,1970,100,1\nsteady,1980,105,1\nsteady,1990,110,1\nsteady,2000,115,1\n"
      + "steady,2010,120,1\nsteady,2020,125,1\n"
      + "gaining,1970,100,1\ngaining,1980,95,1\ngaining,1990,90,1\ngaining,2000,85,1\n"
      + "gaining,2010,80,1\ngaining,2020,75,1\n",
    "bluff,6,1938,2021,accelerating,0.971012,0.066537,1.792343,0.097833,0.019791,0.003431,"
      + "0.032788,1.277509,0.115517,41.296637,18.032788,51.296637,"
      + "479.288571,8.859000,497.006572,129.306572,accelerating,\n"
      + "steady,6,1970,2020,linear,0.500000,0.023905,0.500000,0.023905,0.000000,,0.000000,"
      + "0.500000,0.023905,8.000000,18.000000,18.000000,"
      + "150.000000,1.838737,153.677473,28.677473,linear,{no_acceleration}\n"
      + "gaining,6,1970,2020,linear,-0.500000,0.023905,-0.500000,0.023905,0.000000,,0.000000,"
      + "-0.500000,0.023905,8.000000,18.000000,18.000000,"
      + "50.000000,1.838737,76.447494,1.447494,linear,{no_acceleration}\n",
  )
}

test "a model up to 6 behind in AICc can set the line, and one just past that can't"
    with scenarios {
  expect_rows(
    "--horizon 2072 --baseline land",
    "creep,1938,200,10\ncreep,1955,194,7\ncreep,1972,187,5\ncreep,1988,179,4\n"
      + "creep,1998,173,2.5\ncreep,2006,168,1.5\ncreep,2014,163,1\ncreep,2022,157,0.7\n"
      + "edge,1950,99,1\nedge,1960,95,1\nedge,1980,86,1\nedge,1990,81,1\nedge,2010,70,1\n"
      + "edge,2020,64,1\n"
      + "out,1950,99.01,1\nout,1960,95,1\nout,1980,85.99,1\nout,1990,80.99,1\nout,2010,70,1\n"
      + "out,2020,64.01,1\n",
    "creep,8,1938,2022,linear,-0.611177,0.047937,-0.611177,0.047937,0.000000,,2.482616,"
      + "-0.611177,0.047937,8.882616,12.071549,14.482616,"
      + "126.906034,2.765930,94.544338,62.455662,accelerating,\n"
      + "edge,6,1950,2020,linear,-0.500000,0.016330,-0.500000,0.016330,0.000000,,4.000000,"
      + "-0.500000,0.016330,12.000000,18.000000,22.000000,"
      + "39.000000,1.478197,15.481697,48.518303,accelerating,\n"
      + "out,6,1950,2020,linear,-0.500000,0.016330,-0.500000,0.016330,0.000000,,3.920400,"
      + "-0.500000,0.016330,11.920400,18.000000,21.920400,"
      + "39.000000,1.478197,36.043606,27.966394,linear,{no_acceleration}\n",
  )
}

test "a line counts on neither a retreat turning back nor land yet to be gained" with scenarios {
  expect_rows(
    "--horizon 2060 --baseline land",
    "cove,1938,279,10\ncove,1955,245,7\ncove,1972,222,5\ncove,1988,204,4\ncove,1998,208,2.5\n"
      + "cove,2006,204,1.5\ncove,2014,204,1\ncove,2022,204,0.7\n"
      + "slowing,1970,200,0.5\nslowing,1980,178,0.5\nslowing,1990,160,0.5\nslowing,2000,146,0.5\n"
      + "slowing,2010,136,0.5\nslowing,2020,130,0.5\n"
      + "gaining,1970,100,1\ngaining,1980,105,1\ngaining,1990,110,1\ngaining,2000,115,1\n"
      + "gaining,2010,120,1\ngaining,2020,125,1\n"
      + "bumpy,1950,97,1\nbumpy,1960,107,1\nbumpy,1970,106,1\nbumpy,1980,113,1\n"
      + "bumpy,1990,118,1\nbumpy,2000,124,1\nbumpy,2010,129,1\nbumpy,2020,136,1\n"
      + "storm,1970,100,1\nstorm,1980,105,1\nstorm,1990,110,1\nstorm,2000,115,1\n"
      + "storm,2010,120,1\nstorm,2020,113,6\n",
    "cove,8,1938,2022,accelerating,-0.811787,0.083291,0.217407,0.095406,0.024505,0.003586,"
      + "4.885759,-0.346311,0.140564,57.988253,16.885759,17.057080,"
      + "230.228731,6.381127,200.047904,3.952096,saturating,{turned_around}\n"
      + "slowing,6,1970,2020,accelerating,-1.400000,0.011952,-0.400000,0.042626,0.040000,"
      + "0.001637,0.000000,-1.400000,0.146059,605.333333,18.000000,27.058456,"
      + "146.000000,3.317432,126.047253,3.952747,accelerating,{slowing_down}\n"
      + "gaining,6,1970,2020,linear,0.500000,0.023905,0.500000,0.023905,0.000000,,0.000000,"
      + "0.500000,0.023905,8.000000,18.000000,18.000000,"
      + "145.000000,1.606534,123.552506,1.447494,linear,{no_acceleration}\n"
      + "bumpy,8,1950,2020,linear,0.526190,0.031256,0.526190,0.031256,0.000000,,24.619048,"
      + "0.526190,0.031256,31.019048,33.738095,36.619048,"
      + "155.714286,2.451167,132.051590,3.948410,linear,{poor_fit}\n"
      + "storm,6,1970,2020,linear,0.490296,0.031237,0.490296,0.031237,0.000000,,3.881402,"
      + "0.490296,0.031237,11.881402,21.546798,21.573317,"
      + "144.256065,2.226525,113.000000,0.000000,last_vintage,{no_acceleration}\n",
  )
}

test "a far horizon is noted after the latest rate's note, and before a poor fit" with scenarios {
  expect_rows(
    "--horizon 2107 --baseline land",
    "jump,1970,160,1\njump,1980,99,1\njump,1990,101,1\njump,2000,100,1\njump,2010,101,1\n"
      + "jump,2020,100,1\n"
      + "twice,1990,100,1\ntwice,2000,95,1\ntwice,2010,90,1\ntwice,2020,84,1\ntwice,2020,89,2\n"
      + "beach,1938,202,10\nbeach,1955,186,7\nbeach,1972,174,5\nbeach,1988,174,4\n"
      + "beach,1998,154,2.5\nbeach,2006,165,1.5\nbeach,2014,167,1\nbeach,2022,159,0.7\n",
    "jump,6,1970,2020,saturating,-1.196000,0.021909,0.000000,,0.000000,,2.800000,-0.842857,"
      + "0.498515,1747.619048,714.571429,20.800000,"
      + "100.200000,0.447214,99.305573,0.694427,saturating,{already_level}; {far_horizon}\n"
      + "twice,4,1990,2020,linear,-0.500000,0.042527,-0.500000,0.042527,0.000000,,0.000000,"
      + "-0.500000,0.042527,16.000000,,,"
      + "41.500000,4.327461,32.845079,52.154921,linear,{far_horizon}; {no_acceleration}\n"
      + "beach,8,1938,2022,linear,-0.320566,0.145285,-0.320566,0.145285,0.000000,,55.111807,"
      + "-0.320566,0.145285,61.511807,66.528808,65.961461,"
      + "132.884777,13.412401,11.555991,147.444009,accelerating,{far_horizon}; {poor_fit}\n",
  )
}

test "a horizon before the last vintage, or over 200 years after it, gives no line" with scenarios {
  expect_rows(
    "--horizon 2020 --baseline land",
    "after,1990,100,1\nafter,2000,95,1\nafter,2010,90,1\nafter,2021,84.5,1\n"
      + "same,1990,100,1\nsame,2000,95,1\nsame,2010,90,1\nsame,2020,85,1\n"
      + "old,1790,300,1\nold,1800,295,1\nold,1810,290,1\nold,1820,285,1\n"
      + "older,1790,300,1\nolder,1800,295,1\nolder,1810,290,1\nolder,1819,285.5,1\n"
      + "few,2010,5,1\nfew,2021,4,1\n",
    "after,4,1990,2021,linear,-0.500000,0.043407,-0.500000,0.043407,0.000000,,0.000000,"
      + "-0.500000,0.043407,16.000000,,,"
      + ",,,,,{out_of_reach}\n"
      + "same,4,1990,2020,linear,-0.500000,0.044721,-0.500000,0.044721,0.000000,,0.000000,"
      + "-0.500000,0.044721,16.000000,,,"
      + "85.000000,0.836660,83.326680,1.673320,linear,{no_acceleration}\n"
      + "old,4,1790,1820,linear,-0.500000,0.044721,-0.500000,0.044721,0.000000,,0.000000,"
      + "-0.500000,0.044721,16.000000,,,"
      + "185.000000,9.628084,165.743832,119.256168,linear,{far_horizon}; {no_acceleration}\n"
      + "older,4,1790,1819,linear,-0.500000,0.046090,-0.500000,0.046090,0.000000,,0.000000,"
      + "-0.500000,0.046090,16.000000,,,"
      + ",,,,,{out_of_reach}\n"
      + "few,2,2010,2021,none,,,,,,,,,,,,,,,,,,too few distinct years for any model\n",
  )
}

test "a note on the line goes between the other two" with scenarios {
  (year, note) = each((2107, far_horizon), (2021, out_of_reach))
  input = header + surveys("swing", [280.0, 230.0, 223.0, 206.0, 197.0, 202.0, 210.0, 209.0])
  with_tool(() => {
    expect run_command("--horizon {year} --baseline land", input: input).stdout
      .ends_with(",{turned_around}; {note}; {poor_fit}\n")
  })
}

test "a line that overflows is only noted, and a failed fit is as it was" with scenarios {
  vague = header + "v,1990,0,2e307\nv,2000,0,2e307\nv,2010,0,2e307\nv,2020,0,2e307\n"
  options = "--horizon 2220 --baseline land"
  with_tool(() => {
    too_large = run_command(options, input: vague)
    expect too_large.exit_code == 0 and too_large.stdout.contains("\nv,4,1990,2020,linear,")
    expect too_large.stdout.ends_with(
      ",16.000000,,,,,,,,no projection: the numbers are too large\n"
    )

    failed = run_command(options, input: header + decade_rows("z", [0.0, 1e200, 0.0, 0.0], 2.0))
    expect failed.exit_code == 1
    expect failed.stdout.lines()[1]
      == "z,4,1990,2020,none,,,,,,,,,,,,,,,,,,"
        + "the linear fit failed: the numbers are too extreme to calculate with"
  })
}

test "a missing or bad option is refused by name" with scenarios {
  (options, message) = each(
    ("--horizon 2070", "--baseline is needed with --horizon"),
    ("--baseline sea", "--horizon is needed with --baseline"),
    ("--horizon 2070.5 --baseline land", "--horizon has to be an integer"),
    ("--horizon 99999999999999999999 --baseline land", "--horizon is out of range"),
    ("--horizon 2070 --baseline north", "--baseline has to be one of land, sea"),
  )

  with_tool(() => {
    expect run_command(
      options,
      input: header + "a,1990,100,1\na,2000,95,1\na,2010,90,1\na,2020,85,1\n",
    ) == refusal("{message} (see --help)")
  })
}

test "the help gives every option" with scenarios {
  with_tool(() => {
    help = run_command("--help").stdout
    expect help.contains("--horizon YEAR") and help.contains("--baseline SIDE")
    expect help.contains("one of land, sea")
    expect help.contains("--since YEAR")
  })
}

const headland =
  "headland,1938,150.0,10\nheadland,1972,171.0,5\nheadland,1984,176.2,2\nheadland,1992,171.1,2\n"
    + "headland,2000,163.9,1.5\nheadland,2008,152.6,1\nheadland,2015,141.3,1\nheadland,2022,127.4,0.5\n"

const groin_since_1980 = "groin,6,1980,2022,linear,-0.393943,0.057406,-0.393943,0.057406,0.000000,,"
  + "0.385780,-0.393943,0.057406,8.385780,18.384169,18.385780,"

const headland_since_1980 =
  "headland,6,1984,2022,accelerating,-1.285164,0.046968,-2.126605,0.104302,"
    + "-0.044286,0.006626,0.154196,-1.475637,0.124990,52.830594,18.154196,62.830594,"

test "only the rows of the year given and later are fitted" with scenarios {
  expect_rows("--since 1980", groin + headland, "{groin_since_1980}\n{headland_since_1980}\n")
}

test "the line, and whether its horizon is far, go by the rows that are kept" with scenarios {
  expect_rows(
    "--since 1980 --horizon 2062 --baseline land",
    groin + headland,
    "{groin_since_1980}267.509750,2.706581,262.096588,21.203412,linear,{no_acceleration}\n"
      + "{headland_since_1980}6.907727,9.536880,-12.166034,139.566034,accelerating,{far_horizon}\n",
  )
}

const four_and_three = "four,1950,90.0,6\nfour,1970,84.0,5\nfour,1990,71.5,3\nfour,2000,66.0,2\n"
  + "four,2010,62.4,1\nfour,2020,56.9,1\n"
  + "three,1950,40.0,6\nthree,1970,44.0,5\nthree,1989,47.0,3\nthree,2000,45.5,2\n"
  + "three,2010,43.1,1\nthree,2020,41.0,1\n"

test "years that are left out don't count toward a model's minimum" with scenarios {
  expect_rows(
    "--since 1990",
    four_and_three,
    "four,4,1990,2020,linear,-0.483358,0.079645,-0.483358,0.079645,0.000000,,0.404104,"
      + "-0.483358,0.079645,16.404104,,,\n"
      + "three,3,2000,2020,none,,,,,,,,,,,,,too few distinct years for any model\n",
  )
}

test "a year that no row is before changes nothing" with scenarios {
  expect_rows(
    each("", "--since 1950", "--since 0", "--since -500"),
    four_and_three,
    "four,6,1950,2020,linear,-0.491775,0.054900,-0.491775,0.054900,0.000000,,0.696298,"
      + "-0.491775,0.054900,8.696298,18.679819,18.696298,\n"
      + "three,6,1950,2020,linear,-0.093606,0.057026,-0.093606,0.057026,0.000000,,4.377295,"
      + "-0.093606,0.057026,12.377295,18.319820,22.377295,\n",
  )
}

test "old rows are left out wherever they stand, and a wild one fails no fit" with scenarios {
  expect_rows(
    "--since 1995",
    "fill,2012,208.3,1\nfill,1995,224.0,2\nspit,2020,65.2,0.5\nfill,1994,161.0,2\n"
      + "spit,1850,1e20,1\nfill,2021,199.4,0.5\nspit,1995,77.0,2\nfill,1995,227.0,4\n"
      + "spit,2004,72.0,1.5\nfill,2003,217.5,1.5\nspit,2012,69.4,1\nfill,1994,163.0,1\n",
    "fill,4,1995,2021,linear,-0.983875,0.055334,-0.983875,0.055334,0.000000,,0.113304,"
      + "-0.983875,0.055334,16.113304,,,\n"
      + "spit,4,1995,2020,linear,-0.462971,0.062758,-0.462971,0.062758,0.000000,,0.408999,"
      + "-0.462971,0.062758,16.408999,,,\n",
  )
}

const abandoned = "old,1940,9,1\nold,1950,8,1\nold,1960,7,1\nold,1979,5,1\n"

test "a transect with no row left is still reported, with no years and no line" with scenarios {
  expect_rows(
    "--since 1980",
    abandoned + groin,
    "old,0,,,none,,,,,,,,,,,,,too few distinct years for any model\n{groin_since_1980}\n",
  )

  expect_rows(
    "--since 1980 --horizon 2062 --baseline land",
    abandoned,
    "old,0,,,none,,,,,,,,,,,,,,,,,,too few distinct years for any model\n",
  )
}

test "a row that's left out still gives its transect its place" with scenarios {
  expect_rows(
    "--since 1980",
    "headland,1900,140,20\n" + groin + headland,
    "{headland_since_1980}\n{groin_since_1980}\n",
  )
}

test "a row that would be left out is still checked" with scenarios {
  with_tool(() => {
    expect run_command("--since 1980", input: header + groin.replace("348.5,7", "348.5,0"))
      == refusal("uncertainty: has to be a number above zero, on line 3")
    expect run_command("--since 1980", input: header + "groin\u{a0},1900,400,9\n" + groin)
      == refusal("transect: looks like the name on line 2 but is typed differently, on line 3")
  })
}

test "a missing or bad year to fit from is refused by name" with scenarios {
  (options, message) = each(
    ("--since 1980.5", "--since has to be an integer"),
    ("--since in.csv", "--since has to be an integer"),
    ("--since=", "--since has to be an integer"),
    ("--since", "--since needs a value after it: YEAR"),
    (
      "--since --horizon 2062 --baseline land",
      "--since needs a value after it, and a value that starts with a dash has to be joined to it",
    ),
    ("--since 99999999999999999999", "--since is out of range"),
  )

  with_tool(() => {
    write_file("in.csv", header + groin)
    expect run_command(options, input: header + groin) == refusal("{message} (see --help)")
  })
}

test "of two years to fit from, the last counts" with scenarios {
  expect_rows("--since {each(1950, 2010)} --since 1980", groin, "{groin_since_1980}\n")
}

type Name = north | south
type SampleYear = Int where 2000 <= it <= 2009
data Sample { name: Name, year: SampleYear, position: i16, uncertainty: u8 }

fn results_for(samples: [Sample], options: Str) -> List<Text> {
  rows = samples.map(row => "{row.name.name},{row.year},{row.position},{row.uncertainty}.5\n")
  result = run_command(options, input: header + rows.join(""))
  expect result.exit_code == 0
  result.stdout.lines()[1..].map(line => Text(line))
}

test "a transect's row is the same alone, and shuffled among others" (
  samples: List<Sample>,
  seed: Int,
) with scenarios {
  var shuffled = copy samples, rng = random.new(seed)
  rng.shuffle(edit shuffled)
  options = each("", "--horizon 2050 --baseline land")
  with_tool(() => {
    alone = Name.all.flat_map(name => results_for(samples.filter(row => row.name == name), options))
    expect results_for(shuffled, options).sorted() == alone
  })
}

test "a horizon changes no old column but the note, and only adds to that" (
  samples: List<Sample>,
  baseline: Baseline,
) with scenarios {
  options = "--horizon {each(2005, 2012, 2207)} --baseline {baseline.name}"
  line_notes = [far_horizon, no_acceleration, out_of_reach]
  with_tool(() => {
    plain = results_for(samples, "")
    extended = results_for(samples, options)
    expect extended.size == plain.size
    for at, row in extended {
      (before, after) = (plain[at].split(',').list(), row.split(',').list())
      expect after.size == 23 and after[..17] == before[..17]
      kept = after[22].split_text("; ").filter(note => not line_notes.has(note))
      expect kept.join("; ") == before[17]
    }
  })
}

// The years run from before every sample's to after them all.
type SinceYear = Int where 1999 <= it <= 2010

test "fitting from a year on is like trimming the file, but loses and moves no transect" (
  samples: List<Sample>,
  since: SinceYear,
) with scenarios {
  (options, empty_cells) = each(("", 13), ("--horizon 2015 --baseline sea", 18))
  with_tool(() => {
    names = results_for(samples, options).map(row => Text(row.cut(',').0))
    trimmed = results_for(samples.filter(row => row.year >= since), options)
    expect results_for(samples, "--since {since} {options}") == names.map(name => {
      trimmed.first_where(row => row.starts_with("{name},"))
        else "{name},0,,,none{",".repeat(empty_cells)}too few distinct years for any model"
    })
  })
}

test "a linear row says so when the accelerating model has no part in its line" with scenarios {
  expect_rows(
    "--horizon 2070 --baseline land",
    "five,1955,200,5\nfive,1972,189.5,4\nfive,1988,175.9,3\nfive,2004,158.7,1.5\n"
      + "five,2021,136.5,0.5\n"
      + "seven,1990,100,2\nseven,1995,100,2\nseven,2000,100,2\nseven,2005,100,2\n"
      + "seven,2010,100,2\nseven,2015,100,2\nseven,2020,100,2\n"
      + "eight,1990,100,2\neight,1995,100,2\neight,2000,100,2\neight,2005,100,2\n"
      + "eight,2010,100,2\neight,2015,100,2\neight,2020,100,2\neight,2008,100,2\n"
      + "contends,1955,211.7,5\ncontends,1972,196.1,4\ncontends,1988,181.0,3\n"
      + "contends,2004,159.8,1.5\ncontends,2021,132.3,0.5\n"
      + "misses,1955,211.8,5\nmisses,1972,196.1,4\nmisses,1988,181.0,3\nmisses,2004,159.8,1.5\n"
      + "misses,2021,132.3,0.5\n"
      + "all_three,1990,100,1\nall_three,2000,90,1\nall_three,2010,92,1\nall_three,2020,81,1\n",
    "five,5,1955,2021,linear,-1.111038,0.077971,-1.111038,0.077971,0.000000,,9.342754,"
      + "-1.111038,0.077971,19.342754,30.000011,39.342754,"
      + "82.336702,4.184562,73.967579,62.532421,linear,{no_acceleration}\n"
      + "seven,7,1990,2020,linear,0.000000,0.075593,0.000000,0.075593,0.000000,,0.000000,"
      + "0.000000,0.075593,7.000000,14.000000,14.000000,"
      + "100.000000,4.971346,90.057307,9.942693,linear,{far_horizon}; {no_acceleration}\n"
      + "eight,8,1990,2020,linear,0.000000,0.075171,0.000000,0.075171,0.000000,,0.000000,"
      + "0.000000,0.075171,6.400000,12.000000,12.000000,"
      + "100.000000,4.909134,31.202747,68.797253,accelerating,{far_horizon}\n"
      + "contends,5,1955,2021,linear,-1.368955,0.096209,-1.368955,0.096209,0.000000,,14.224384,"
      + "-1.368955,0.096209,24.224384,30.204064,44.224384,"
      + "65.570607,5.163322,3.923634,128.376366,accelerating,{poor_fit}\n"
      + "misses,5,1955,2021,linear,-1.369442,0.095903,-1.369442,0.095903,0.000000,,14.134255,"
      + "-1.369442,0.095903,24.134255,30.212733,44.134255,"
      + "65.545833,5.146939,55.251956,77.048044,linear,{no_acceleration}; {poor_fit}\n"
      + "all_three,4,1990,2020,linear,-0.550000,0.177482,-0.550000,0.177482,0.000000,,31.500000,"
      + "-0.550000,0.177482,47.500000,,,"
      + "55.000000,11.705768,31.588464,49.411536,linear,"
      + "{far_horizon}; {no_acceleration}; {poor_fit}\n",
  )
}

test "a year to fit from doesn't quietly take the acceleration out of a line" with scenarios {
  expect_rows(
    "--since 1960 --horizon 2070 --baseline land",
    bluff + "three,1955,44,5\nthree,1988,40.2,3\nthree,2004,37.7,1.5\nthree,2021,31,0.5\n",
    "bluff,4,1972,2021,linear,-1.448982,0.097795,-1.448982,0.097795,0.000000,,6.796541,"
      + "-1.448982,0.097795,22.796541,,,"
      + "61.499651,5.166197,51.167256,81.132744,linear,{no_acceleration}\n"
      + "three,3,1988,2021,none,,,,,,,,,,,,,,,,,,too few distinct years for any model\n",
  )
}

test "a capital letter doesn't cost a transect its latest survey" with scenarios {
  input = header + bluff.replace("bluff,2021", "Bluff,2021")
  with_tool(() => {
    expect run_command("--horizon 2070 --baseline land", input: input)
      == refusal("transect: looks like the name on line 2 but is typed differently, on line 7")
  })
}

test "a control character doesn't cost a transect its latest survey" with scenarios {
  control = each("\u{7f}", "\u{0}", "\u{1}", "\u{1b}", "\u{1f}", "\u{81}")
  input = header + bluff.replace("bluff,2021", "bluff{control},2021")
  with_tool(() => {
    expect run_command("", input: input)
      == refusal("transect: looks like the name on line 2 but is typed differently, on line 7")
  })
}

test "a two-digit year isn't fitted as an ancient one, or left out as one" with scenarios {
  input = header + bluff.replace("2021", "21")
  with_tool(() => {
    expect run_command(each("", "--since 1950"), input: input)
      == refusal("year: has to be from 1000 to 9999, on line 7")
  })
}

test "a row's year may be 1000 or 9999, but not 10000" with scenarios {
  expect_rows(
    "",
    "North Spit,1990,100,1\nNorth Spit,2000,95,1\nNorth Spit,2010,90,1\nNorth Spit,2020,85,1\n"
      + "NorthSpit,1000,5,1\nNorthSpit,9999,4,1\n",
    "North Spit,4,1990,2020,linear,-0.500000,0.044721,-0.500000,0.044721,0.000000,,0.000000,"
      + "-0.500000,0.044721,16.000000,,,\n"
      + "NorthSpit,2,1000,9999,none,,,,,,,,,,,,,too few distinct years for any model\n",
  )

  with_tool(() => {
    expect run_command("", input: header + "a,1000,100,1\na,9999,95,1\na,10000,90,1\n")
      == refusal("year: has to be from 1000 to 9999, on line 4")
  })
}

test "a nearly exact survey doesn't turn a jump into a curve" with scenarios {
  expect_rows(
    "--horizon 2070 --baseline land",
    "a,1933,999.8,2\na,1939,938.6,{each("1e-9", "1e-10")}\na,1955,929.9,7\na,2006,936.5,5\n"
      + "a,2008,953.8,5\n",
    "a,5,1933,2008,saturating,-0.816000,0.062433,0.000000,,0.000000,,10.962694,"
      + "-0.151778,0.902313,948.471485,206.549633,40.962694,"
      + "938.600000,0.000000,938.600000,15.200000,saturating,{already_level}; {poor_fit}\n",
  )
}
