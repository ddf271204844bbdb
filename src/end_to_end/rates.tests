// The chosen model, its rates and standard errors, and the notes on them.
import server/scenarios { run_command }
import ./shores { decade_rows, surveys }
import ./tool { expect_rows, header, with_tool }
import ./wording { already_level, poor_fit, poorly_known, slowing_down, turned_around }

test "a parabola, with every model's AICc" with scenarios {
  expect_rows(
    "",
    decade_rows("b", [100.0, 96.0, 84.0, 64.0, 36.0], 2.0),
    "b,5,1980,2020,accelerating,-1.600000,0.063246,-3.200000,0.222967,-0.080000,0.010690,0.000000,"
      + "-1.600000,0.273252,66.000000,30.000000,86.000000,\n",
  )
}

test "each way that a parabola bends, with the line's error from the line's own scatter"
    with scenarios {
  expect_rows(
    "",
    decade_rows("slowing", [200.0, 178.0, 160.0, 146.0, 136.0, 130.0])
      + decade_rows("building", [130.0, 152.0, 170.0, 184.0, 194.0, 200.0])
      + decade_rows("stopped", [150.0, 132.0, 118.0, 108.0, 102.0, 100.0])
      + decade_rows("back", [100.0, 116.0, 124.0, 124.0, 116.0, 100.0])
      + decade_rows("early", [100.0, 106.0, 106.0, 100.0, 88.0, 70.0])
      + decade_rows("faster", [200.0, 194.0, 184.0, 170.0, 152.0, 130.0]),
    "slowing,6,1970,2020,accelerating,-1.400000,0.023905,-0.400000,0.085252,0.040000,0.003273,"
      + "0.000000,-1.400000,0.146059,157.333333,18.000000,20.264614,{slowing_down}\n"
      + "building,6,1970,2020,accelerating,1.400000,0.023905,0.400000,0.085252,-0.040000,0.003273,"
      + "0.000000,1.400000,0.146059,157.333333,18.000000,20.264614,{slowing_down}\n"
      + "stopped,6,1970,2020,accelerating,-1.000000,0.023905,0.000000,0.085252,0.040000,0.003273,"
      + "0.000000,-1.000000,0.146059,157.333333,18.000000,22.286333,{slowing_down}\n"
      + "back,6,1970,2020,accelerating,0.000000,0.023905,-2.000000,0.085252,-0.080000,0.003273,"
      + "0.000000,0.000000,0.292119,605.333333,18.000000,402.000000,{turned_around}\n"
      + "early,6,1970,2020,accelerating,-0.600000,0.023905,-2.100000,0.085252,-0.060000,0.003273,"
      + "0.000000,-0.600000,0.219089,344.000000,18.000000,354.000000,\n"
      + "faster,6,1970,2020,accelerating,-1.400000,0.023905,-2.400000,0.085252,-0.040000,0.003273,"
      + "0.000000,-1.400000,0.146059,157.333333,18.000000,167.333333,\n",
  )
}

// Each is an exact parabola, so rounding errors mustn't decide which side of a rule it's on.
test "an accelerating row's note goes by its printed rates" with scenarios {
  (mean, latest, note) = each(
    (-1.4, -2.4, ""),
    (-1.4, -0.4, slowing_down),
    (-1.0, -0.0000004, slowing_down),
    (-1.0, 0.0000004, slowing_down),
    (-1.0, 0.0000006, turned_around),
    (-0.0000004, -2.0, turned_around),
    (-0.0000006, -2.0, ""),
    (-0.5, 2.0, turned_around),
  )

  side = each(-1.0, 1.0)
  positions = [0.0, 10.0, 20.0, 30.0, 40.0, 50.0].map(t => {
    side * (mean * t + (latest - mean) * t * (t / 50.0 - 1.0))
  })

  with_tool(() => {
    row = run_command("", input: header + decade_rows("p", positions, 2.0)).stdout.lines()[1]
    expect row.contains(",accelerating,") and row.ends_with(",{note}")
  })
}

test "a retreat that leveled off isn't shown as an advance without a warning" with scenarios {
  expect_rows(
    "",
    surveys("cove", [279.0, 245.0, 222.0, 204.0, 208.0, 204.0, 204.0, 204.0]),
    "cove,8,1938,2022,accelerating,-0.811787,0.083291,0.217407,0.095406,0.024505,0.003586,"
      + "4.885759,-0.346311,0.140564,57.988253,16.885759,17.057080,{turned_around}\n",
  )
}

test "a jump is flagged, and its zeros have no sign" with scenarios {
  expect_rows(
    "",
    decade_rows("c", [50.0, 19.0, 20.0, 21.0, 20.0], 2.0),
    "c,5,1980,2020,saturating,-0.750000,0.055902,0.000000,,0.000000,,0.500000,"
      + "-0.580000,0.358515,106.400000,62.114286,30.500000,"
      + "already level at the second vintage: the latest rate is not measured\n",
  )
}

test "a near jump doesn't pass for a shoreline that's known to be still" with scenarios {
  with_tool(() => {
    near_jump = decade_rows("d", [50.0, 20.1, 20.0, 20.0, 20.0], 2.0)
    gradual = decade_rows("e", [160.0, 80.0, 40.0, 20.0, 10.0], 2.0)
    rows = run_command("", input: header + near_jump + gradual).stdout.lines()
    expect rows[1].contains(",saturating,") and rows[1].contains(",0.000000,0.000000,")
    expect rows[1].contains("the latest rate is less sure than its standard error says")
    expect rows[2].contains(",saturating,") and rows[2].ends_with(",")
  })
}

test "a nearly exact survey doesn't turn a jump into a curve" with scenarios {
  expect_rows(
    "--horizon 2070 --baseline land",
    "a,1933,999.8,2\na,1939,938.6,{each("1e-9", "1e-10")}\na,1955,929.9,7\na,2006,936.5,5\n"
      + "a,2008,953.8,5\n",
    "a,5,1933,2008,saturating,-0.816000,0.062433,0.000000,,0.000000,,10.962694,"
      + "-0.151778,0.902313,948.471485,206.549633,40.962694,"
      + "938.600000,0.000000,938.600000,15.200000,saturating,{already_level}; {poor_fit}\n",
  )
}

test "a curve's warning goes by its widened error, and a poor fit is noted last" with scenarios {
  expect_rows(
    "",
    surveys("swing", [280.0, 230.0, 223.0, 206.0, 197.0, 202.0, 210.0, 209.0])
      + surveys("vague", [273.0, 237.0, 216.0, 217.0, 208.0, 201.0, 210.0, 203.0]),
    "swing,8,1938,2022,accelerating,-0.686486,0.209587,0.633287,0.240074,0.031423,0.009023,"
      + "31.659811,-0.089588,0.203810,114.856756,43.659811,61.238135,{turned_around}; {poor_fit}\n"
      + "vague,8,1938,2022,saturating,-0.800214,0.317644,-0.098124,0.119606,0.003903,0.002687,"
      + "42.277429,-0.361026,0.157486,71.156930,60.239334,54.277429,{poorly_known}; {poor_fit}\n",
  )
}

test "a beach that swings doesn't get the standard errors of a perfect fit" with scenarios {
  expect_rows(
    "",
    surveys("beach", [202.0, 186.0, 174.0, 174.0, 154.0, 165.0, 167.0, 159.0]),
    "beach,8,1938,2022,linear,-0.320566,0.145285,-0.320566,0.145285,0.000000,,55.111807,"
      + "-0.320566,0.145285,61.511807,66.528808,65.961461,{poor_fit}\n",
  )
}

test "an error is never narrowed, and a fit is only poor if it's over the limit" with scenarios {
  expect_rows(
    "",
    decade_rows("close", [100.0, 95.0, 90.0, 85.0, 80.0, 75.0])
      + decade_rows("edge", [102.0, 93.0, 90.0, 85.0, 78.0, 77.0])
      + decade_rows("over", [102.1, 92.9, 90.0, 85.0, 77.9, 77.1]),
    "close,6,1970,2020,linear,-0.500000,0.023905,-0.500000,0.023905,0.000000,,"
      + "0.000000,-0.500000,0.023905,8.000000,18.000000,18.000000,\n"
      + "edge,6,1970,2020,linear,-0.500000,0.047809,-0.500000,0.047809,0.000000,,"
      + "16.000000,-0.500000,0.047809,24.000000,27.142857,27.124011,\n"
      + "over,6,1970,2020,linear,-0.500000,0.050200,-0.500000,0.050200,0.000000,,"
      + "17.640000,-0.500000,0.050200,25.640000,28.080000,28.057075,{poor_fit}\n",
  )
}

// The line misses four of the positions by `miss`, and the limit is 16.
test "a poor fit goes by the printed chi-square" with scenarios {
  (chi_square, printed, note) =
    each((16.0000004, "16.000000", ""), (16.0000006, "16.000001", poor_fit))
  miss = (chi_square / 4.0).sqrt()
  input = header + decade_rows("edge", [miss, -miss, 0.0, 0.0, -miss, miss])
  with_tool(() => {
    row = run_command("", input: input).stdout.lines()[1]
    expect row.contains(",,{printed},") and row.ends_with(",{note}")
  })
}
