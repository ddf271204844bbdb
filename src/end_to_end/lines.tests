// Setback lines, and the notes on them.
import server/scenarios { CommandResult, run_command }
import ./shores { bluff, decade_rows, surveys }
import ./tool { expect_rows, header, horizon_header, with_tool }
import ./wording {
  already_level, far_horizon, no_acceleration, out_of_reach, poor_fit, poorly_known, slowing_down,
  turned_around,
}

test "a line for each model, and none without a fit" with scenarios {
  expect_rows(
    "--horizon 2070 --baseline land",
    bluff
      + "groin,1955,148.0,5\ngroin,1972,112.5,4\ngroin,1988,101.2,3\ngroin,2004,94.6,1.5\n"
      + "groin,2012,94.1,1\ngroin,2021,93.0,0.5\n"
      + "spit,1955,96.3,5\nspit,1988,81.5,3\nspit,2004,72.0,1.5\nspit,2004,74.1,3\n"
      + "spit,2021,65.2,0.5\n"
      + "inlet,1988,40.2,3\ninlet,2004,37.7,1.5\ninlet,2021,31.0,0.5\n",
    "bluff,6,1938,2021,accelerating,-0.971012,0.066537,-1.792343,0.097833,-0.019791,0.003431,"
      + "0.032788,-1.277509,0.115517,41.296637,18.032788,51.296637,"
      + "20.711429,8.859000,2.993428,129.306572,accelerating,\n"
      + "groin,6,1955,2021,saturating,-0.831794,0.074311,-0.074093,0.033342,0.004230,0.001216,"
      + "0.292453,-0.426965,0.153044,58.214129,23.290302,18.292453,"
      + "91.794377,0.984502,89.825373,3.174627,saturating,\n"
      + "spit,4,1955,2021,linear,-0.462465,0.049808,-0.462465,0.049808,0.000000,,0.352003,"
      + "-0.462465,0.049808,16.352003,,,"
      + "42.492873,2.647728,37.197418,28.002582,linear,{no_acceleration}\n"
      + "inlet,3,1988,2021,none,,,,,,,,,,,,,,,,,,too few distinct years for any model\n",
  )
}

test "with the baseline at sea, larger positions are landward" with scenarios {
  expect_rows(
    "--horizon 2070 --baseline sea",
    "bluff,1938,287.6,7.5\nbluff,1955,292.1,5\nbluff,1972,303.9,4\nbluff,1988,319.0,3\n"
      + "bluff,2004,340.2,1.5\nbluff,2021,367.7,0.5\n"
      + "steady,1970,100,1\nsteady,1980,105,1\nsteady,1990,110,1\nsteady,2000,115,1\n"
      + "steady,2010,120,1\nsteady,2020,125,1\n"
      + "gaining,1970,100,1\ngaining,1980,95,1\ngaining,1990,90,1\ngaining,2000,85,1\n"
      + "gaining,2010,80,1\ngaining,2020,75,1\n",
    "bluff,6,1938,2021,accelerating,0.971012,0.066537,1.792343,0.097833,0.019791,0.003431,"
      + "0.032788,1.277509,0.115517,41.296637,18.032788,51.296637,"
      + "479.288571,8.859000,497.006572,129.306572,accelerating,\n"
      + "steady,6,1970,2020,linear,0.500000,0.023905,0.500000,0.023905,0.000000,,0.000000,"
      + "0.500000,0.023905,8.000000,18.000000,18.000000,"
      + "150.000000,1.838737,153.677473,28.677473,linear,{no_acceleration}\n"
      + "gaining,6,1970,2020,linear,-0.500000,0.023905,-0.500000,0.023905,0.000000,,0.000000,"
      + "-0.500000,0.023905,8.000000,18.000000,18.000000,"
      + "50.000000,1.838737,76.447494,1.447494,linear,{no_acceleration}\n",
  )
}

test "a model up to 6 behind in AICc can set the line, and one just past that can't"
    with scenarios {
  expect_rows(
    "--horizon 2072 --baseline land",
    "creep,1938,200,10\ncreep,1955,194,7\ncreep,1972,187,5\ncreep,1988,179,4\n"
      + "creep,1998,173,2.5\ncreep,2006,168,1.5\ncreep,2014,163,1\ncreep,2022,157,0.7\n"
      + "edge,1950,99,1\nedge,1960,95,1\nedge,1980,86,1\nedge,1990,81,1\nedge,2010,70,1\n"
      + "edge,2020,64,1\n"
      + "out,1950,99.01,1\nout,1960,95,1\nout,1980,85.99,1\nout,1990,80.99,1\nout,2010,70,1\n"
      + "out,2020,64.01,1\n",
    "creep,8,1938,2022,linear,-0.611177,0.047937,-0.611177,0.047937,0.000000,,2.482616,"
      + "-0.611177,0.047937,8.882616,12.071549,14.482616,"
      + "126.906034,2.765930,94.544338,62.455662,accelerating,\n"
      + "edge,6,1950,2020,linear,-0.500000,0.016330,-0.500000,0.016330,0.000000,,4.000000,"
      + "-0.500000,0.016330,12.000000,18.000000,22.000000,"
      + "39.000000,1.478197,15.481697,48.518303,accelerating,\n"
      + "out,6,1950,2020,linear,-0.500000,0.016330,-0.500000,0.016330,0.000000,,3.920400,"
      + "-0.500000,0.016330,11.920400,18.000000,21.920400,"
      + "39.000000,1.478197,36.043606,27.966394,linear,{no_acceleration}\n",
  )
}

test "a parabola that contends can set the line, whichever model is chosen" with scenarios {
  expect_rows(
    "--horizon 2060 --baseline land",
    decade_rows("level", [96.0, 100.2, 99.9, 100.1, 100.0, 100.1, 100.3])
      + decade_rows("gaining", [100.0, 104.0, 107.0, 109.0, 111.0, 112.0, 113.0], 1.5)
      + decade_rows("steady", [100.0, 96.0, 91.0, 85.0, 80.0, 74.0, 67.0], 1.5)
      + surveys("vague", [273.0, 237.0, 216.0, 217.0, 208.0, 201.0, 210.0, 203.0]),
    "level,7,1960,2020,saturating,0.068333,0.018002,0.000000,,0.000000,,"
      + "0.100000,0.045714,0.024867,15.657143,18.538571,14.100000,"
      + "100.100000,0.408248,81.887088,18.412912,accelerating,{already_level}\n"
      + "gaining,7,1960,2020,linear,0.210714,0.028347,0.210714,0.028347,0.000000,,"
      + "3.412698,0.210714,0.028347,10.412698,14.105820,14.029241,"
      + "122.750000,2.063717,94.060084,18.939916,accelerating,\n"
      + "steady,7,1960,2020,linear,-0.550000,0.028347,-0.550000,0.028347,0.000000,,"
      + "1.968254,-0.550000,0.028347,8.968254,14.253968,15.968254,"
      + "46.214286,2.063717,21.274370,45.725630,accelerating,\n"
      + "vague,8,1938,2022,saturating,-0.800214,0.317644,-0.098124,0.119606,0.003903,0.002687,"
      + "42.277429,-0.361026,0.157486,71.156930,60.239334,54.277429,"
      + "202.337135,4.107396,174.130606,28.869394,accelerating,{poorly_known}; {poor_fit}\n",
  )
}

test "a saturating fit can set the line as a jump or a curve, but not as a straight line"
    with scenarios {
  expect_rows(
    "--horizon 2030 --baseline land",
    decade_rows("jump", [102.0, 99.0, 100.0, 100.0, 101.0, 100.0, 102.0, 102.0])
      + decade_rows("curve", [100.0, 102.0, 101.0, 99.0, 100.0, 99.0, 99.0, 102.0])
      + decade_rows("straight", [100.0, 96.0, 91.0, 85.0, 80.0, 74.0, 68.0, 61.0]),
    "jump,8,1950,2020,linear,0.019048,0.017791,0.019048,0.017791,0.000000,,"
      + "7.976190,0.019048,0.017791,14.376190,16.547619,19.714286,"
      + "101.607143,0.898396,99.632476,2.367524,saturating,\n"
      + "curve,8,1950,2020,linear,-0.007143,0.021162,-0.007143,0.021162,0.000000,,"
      + "11.285714,-0.007143,0.021162,17.685714,20.904762,22.927928,"
      + "99.928571,1.068647,97.537480,4.462520,saturating,\n"
      + "straight,8,1950,2020,linear,-0.558333,0.015430,-0.558333,0.015430,0.000000,,"
      + "5.583333,-0.558333,0.015430,11.983333,12.577381,17.583333,"
      + "56.750000,0.779194,51.370425,9.629575,accelerating,\n",
  )
}

test "a line counts on neither a retreat turning back nor land yet to be gained" with scenarios {
  expect_rows(
    "--horizon 2060 --baseline land",
    "cove,1938,279,10\ncove,1955,245,7\ncove,1972,222,5\ncove,1988,204,4\ncove,1998,208,2.5\n"
      + "cove,2006,204,1.5\ncove,2014,204,1\ncove,2022,204,0.7\n"
      + "slowing,1970,200,0.5\nslowing,1980,178,0.5\nslowing,1990,160,0.5\nslowing,2000,146,0.5\n"
      + "slowing,2010,136,0.5\nslowing,2020,130,0.5\n"
      + "gaining,1970,100,1\ngaining,1980,105,1\ngaining,1990,110,1\ngaining,2000,115,1\n"
      + "gaining,2010,120,1\ngaining,2020,125,1\n"
      + "bumpy,1950,97,1\nbumpy,1960,107,1\nbumpy,1970,106,1\nbumpy,1980,113,1\n"
      + "bumpy,1990,118,1\nbumpy,2000,124,1\nbumpy,2010,129,1\nbumpy,2020,136,1\n"
      + "storm,1970,100,1\nstorm,1980,105,1\nstorm,1990,110,1\nstorm,2000,115,1\n"
      + "storm,2010,120,1\nstorm,2020,113,6\n",
    "cove,8,1938,2022,accelerating,-0.811787,0.083291,0.217407,0.095406,0.024505,0.003586,"
      + "4.885759,-0.346311,0.140564,57.988253,16.885759,17.057080,"
      + "230.228731,6.381127,200.047904,3.952096,saturating,{turned_around}\n"
      + "slowing,6,1970,2020,accelerating,-1.400000,0.011952,-0.400000,0.042626,0.040000,"
      + "0.001637,0.000000,-1.400000,0.146059,605.333333,18.000000,27.058456,"
      + "146.000000,3.317432,126.047253,3.952747,accelerating,{slowing_down}\n"
      + "gaining,6,1970,2020,linear,0.500000,0.023905,0.500000,0.023905,0.000000,,0.000000,"
      + "0.500000,0.023905,8.000000,18.000000,18.000000,"
      + "145.000000,1.606534,123.552506,1.447494,linear,{no_acceleration}\n"
      + "bumpy,8,1950,2020,linear,0.526190,0.031256,0.526190,0.031256,0.000000,,24.619048,"
      + "0.526190,0.031256,31.019048,33.738095,36.619048,"
      + "155.714286,2.451167,132.051590,3.948410,linear,{poor_fit}\n"
      + "storm,6,1970,2020,linear,0.490296,0.031237,0.490296,0.031237,0.000000,,3.881402,"
      + "0.490296,0.031237,11.881402,21.546798,21.573317,"
      + "144.256065,2.226525,113.000000,0.000000,last_vintage,{no_acceleration}\n",
  )
}

test "a linear row says so when the accelerating model has no part in its line" with scenarios {
  expect_rows(
    "--horizon 2070 --baseline land",
    "five,1955,200,5\nfive,1972,189.5,4\nfive,1988,175.9,3\nfive,2004,158.7,1.5\n"
      + "five,2021,136.5,0.5\n"
      + "seven,1990,100,2\nseven,1995,100,2\nseven,2000,100,2\nseven,2005,100,2\n"
      + "seven,2010,100,2\nseven,2015,100,2\nseven,2020,100,2\n"
      + "eight,1990,100,2\neight,1995,100,2\neight,2000,100,2\neight,2005,100,2\n"
      + "eight,2010,100,2\neight,2015,100,2\neight,2020,100,2\neight,2008,100,2\n"
      + "contends,1955,211.7,5\ncontends,1972,196.1,4\ncontends,1988,181.0,3\n"
      + "contends,2004,159.8,1.5\ncontends,2021,132.3,0.5\n"
      + "misses,1955,211.8,5\nmisses,1972,196.1,4\nmisses,1988,181.0,3\nmisses,2004,159.8,1.5\n"
      + "misses,2021,132.3,0.5\n"
      + "all_three,1990,100,1\nall_three,2000,90,1\nall_three,2010,92,1\nall_three,2020,81,1\n",
    "five,5,1955,2021,linear,-1.111038,0.077971,-1.111038,0.077971,0.000000,,9.342754,"
      + "-1.111038,0.077971,19.342754,30.000011,39.342754,"
      + "82.336702,4.184562,73.967579,62.532421,linear,{no_acceleration}\n"
      + "seven,7,1990,2020,linear,0.000000,0.075593,0.000000,0.075593,0.000000,,0.000000,"
      + "0.000000,0.075593,7.000000,14.000000,14.000000,"
      + "100.000000,4.971346,90.057307,9.942693,linear,{far_horizon}; {no_acceleration}\n"
      + "eight,8,1990,2020,linear,0.000000,0.075171,0.000000,0.075171,0.000000,,0.000000,"
      + "0.000000,0.075171,6.400000,12.000000,12.000000,"
      + "100.000000,4.909134,31.202747,68.797253,accelerating,{far_horizon}\n"
      + "contends,5,1955,2021,linear,-1.368955,0.096209,-1.368955,0.096209,0.000000,,14.224384,"
      + "-1.368955,0.096209,24.224384,30.204064,44.224384,"
      + "65.570607,5.163322,3.923634,128.376366,accelerating,{poor_fit}\n"
      + "misses,5,1955,2021,linear,-1.369442,0.095903,-1.369442,0.095903,0.000000,,14.134255,"
      + "-1.369442,0.095903,24.134255,30.212733,44.134255,"
      + "65.545833,5.146939,55.251956,77.048044,linear,{no_acceleration}; {poor_fit}\n"
      + "all_three,4,1990,2020,linear,-0.550000,0.177482,-0.550000,0.177482,0.000000,,31.500000,"
      + "-0.550000,0.177482,47.500000,,,"
      + "55.000000,11.705768,31.588464,49.411536,linear,"
      + "{far_horizon}; {no_acceleration}; {poor_fit}\n",
  )
}

test "a far horizon is noted after the latest rate's note, and before a poor fit" with scenarios {
  expect_rows(
    "--horizon 2107 --baseline land",
    "jump,1970,160,1\njump,1980,99,1\njump,1990,101,1\njump,2000,100,1\njump,2010,101,1\n"
      + "jump,2020,100,1\n"
      + "twice,1990,100,1\ntwice,2000,95,1\ntwice,2010,90,1\ntwice,2020,84,1\ntwice,2020,89,2\n"
      + "beach,1938,202,10\nbeach,1955,186,7\nbeach,1972,174,5\nbeach,1988,174,4\n"
      + "beach,1998,154,2.5\nbeach,2006,165,1.5\nbeach,2014,167,1\nbeach,2022,159,0.7\n",
    "jump,6,1970,2020,saturating,-1.196000,0.021909,0.000000,,0.000000,,2.800000,-0.842857,"
      + "0.498515,1747.619048,714.571429,20.800000,"
      + "100.200000,0.447214,99.305573,0.694427,saturating,{already_level}; {far_horizon}\n"
      + "twice,4,1990,2020,linear,-0.500000,0.042527,-0.500000,0.042527,0.000000,,0.000000,"
      + "-0.500000,0.042527,16.000000,,,"
      + "41.500000,4.327461,32.845079,52.154921,linear,{far_horizon}; {no_acceleration}\n"
      + "beach,8,1938,2022,linear,-0.320566,0.145285,-0.320566,0.145285,0.000000,,55.111807,"
      + "-0.320566,0.145285,61.511807,66.528808,65.961461,"
      + "132.884777,13.412401,11.555991,147.444009,accelerating,{far_horizon}; {poor_fit}\n",
  )
}

test "a note on the line goes between the other two" with scenarios {
  (year, note) = each((2107, far_horizon), (2021, out_of_reach))
  input = header + surveys("swing", [280.0, 230.0, 223.0, 206.0, 197.0, 202.0, 210.0, 209.0])
  with_tool(() => {
    expect run_command("--horizon {year} --baseline land", input: input).stdout
      .ends_with(",{turned_around}; {note}; {poor_fit}\n")
  })
}

test "a horizon before the last vintage, or over 200 years after it, gives no line" with scenarios {
  expect_rows(
    "--horizon 2020 --baseline land",
    "after,1990,100,1\nafter,2000,95,1\nafter,2010,90,1\nafter,2021,84.5,1\n"
      + "same,1990,100,1\nsame,2000,95,1\nsame,2010,90,1\nsame,2020,85,1\n"
      + "old,1790,300,1\nold,1800,295,1\nold,1810,290,1\nold,1820,285,1\n"
      + "older,1790,300,1\nolder,1800,295,1\nolder,1810,290,1\nolder,1819,285.5,1\n"
      + "few,2010,5,1\nfew,2021,4,1\n",
    "after,4,1990,2021,linear,-0.500000,0.043407,-0.500000,0.043407,0.000000,,0.000000,"
      + "-0.500000,0.043407,16.000000,,,"
      + ",,,,,{out_of_reach}\n"
      + "same,4,1990,2020,linear,-0.500000,0.044721,-0.500000,0.044721,0.000000,,0.000000,"
      + "-0.500000,0.044721,16.000000,,,"
      + "85.000000,0.836660,83.326680,1.673320,linear,{no_acceleration}\n"
      + "old,4,1790,1820,linear,-0.500000,0.044721,-0.500000,0.044721,0.000000,,0.000000,"
      + "-0.500000,0.044721,16.000000,,,"
      + "185.000000,9.628084,165.743832,119.256168,linear,{far_horizon}; {no_acceleration}\n"
      + "older,4,1790,1819,linear,-0.500000,0.046090,-0.500000,0.046090,0.000000,,0.000000,"
      + "-0.500000,0.046090,16.000000,,,"
      + ",,,,,{out_of_reach}\n"
      + "few,2,2010,2021,none,,,,,,,,,,,,,,,,,,too few distinct years for any model\n",
  )
}

test "a line that overflows is only noted, and a failed fit is as it was" with scenarios {
  vague = header + "v,1990,0,2e307\nv,2000,0,2e307\nv,2010,0,2e307\nv,2020,0,2e307\n"
  options = "--horizon 2220 --baseline land"
  with_tool(() => {
    too_large = run_command(options, input: vague)
    expect too_large.exit_code == 0 and too_large.stdout.contains("\nv,4,1990,2020,linear,")
    expect too_large.stdout.ends_with(
      ",16.000000,,,,,,,,no projection: the numbers are too large\n"
    )

    failed = run_command(options, input: header + decade_rows("z", [0.0, 1e200, 0.0, 0.0], 2.0))
    expect failed.exit_code == 1
    expect failed.stdout.lines()[1]
      == "z,4,1990,2020,none,,,,,,,,,,,,,,,,,,"
        + "the linear fit failed: the numbers are too extreme to calculate with"
  })
}

test "a failed fit doesn't cost the other transects their lines" with scenarios {
  input = header
    + "wild,1990,100,1\nwild,2000,95,1\nwild,2010,3.4e38,1\nwild,2020,85,1\n"
    + decade_rows("spit", [100.0, 95.0, 90.0, 85.0])
  with_tool(() => {
    expect run_command("--horizon 2040 --baseline land", input: input) == CommandResult {
      exit_code: 1,
      stdout: horizon_header
        + "wild,4,1990,2020,none,,,,,,,,,,,,,,,,,,"
        + "the linear fit failed: the numbers are too extreme to calculate with\n"
        + "spit,4,1990,2020,linear,-0.500000,0.044721,-0.500000,0.044721,0.000000,,0.000000,"
        + "-0.500000,0.044721,16.000000,,,"
        + "75.000000,1.643168,71.713665,13.286335,linear,{no_acceleration}\n",
      stderr: "retreat-fit: the fit failed for 1 of the transects: see the note column\n",
    }
  })
}
