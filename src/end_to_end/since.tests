// Fitting from a given year.
import server/scenarios
import ./shores { bluff, groin }
import ./tool { expect_rows }
import ./wording { far_horizon, no_acceleration }

// It built out until about 1980, and has retreated faster and faster since.
const headland = "headland,1938,150.0,10\nheadland,1972,171.0,5\nheadland,1984,176.2,2\n"
  + "headland,1992,171.1,2\nheadland,2000,163.9,1.5\nheadland,2008,152.6,1\n"
  + "headland,2015,141.3,1\nheadland,2022,127.4,0.5\n"

const groin_since_1980 = "groin,6,1980,2022,linear,-0.393943,0.057406,-0.393943,0.057406,0.000000,,"
  + "0.385780,-0.393943,0.057406,8.385780,18.384169,18.385780,"

const headland_since_1980 =
  "headland,6,1984,2022,accelerating,-1.285164,0.046968,-2.126605,0.104302,"
    + "-0.044286,0.006626,0.154196,-1.475637,0.124990,52.830594,18.154196,62.830594,"

const four_and_three = "four,1950,90.0,6\nfour,1970,84.0,5\nfour,1990,71.5,3\nfour,2000,66.0,2\n"
  + "four,2010,62.4,1\nfour,2020,56.9,1\n"
  + "three,1950,40.0,6\nthree,1970,44.0,5\nthree,1989,47.0,3\nthree,2000,45.5,2\n"
  + "three,2010,43.1,1\nthree,2020,41.0,1\n"

const abandoned = "old,1940,9,1\nold,1950,8,1\nold,1960,7,1\nold,1979,5,1\n"

test "only the rows of the year given and later are fitted" with scenarios {
  expect_rows("--since 1980", groin + headland, "{groin_since_1980}\n{headland_since_1980}\n")
}

test "a year that no row is before changes nothing" with scenarios {
  expect_rows(
    each("", "--since 1950", "--since 0", "--since -500"),
    four_and_three,
    "four,6,1950,2020,linear,-0.491775,0.054900,-0.491775,0.054900,0.000000,,0.696298,"
      + "-0.491775,0.054900,8.696298,18.679819,18.696298,\n"
      + "three,6,1950,2020,linear,-0.093606,0.057026,-0.093606,0.057026,0.000000,,4.377295,"
      + "-0.093606,0.057026,12.377295,18.319820,22.377295,\n",
  )
}

test "old rows are left out wherever they stand, and a wild one fails no fit" with scenarios {
  expect_rows(
    "--since 1995",
    "fill,2012,208.3,1\nfill,1995,224.0,2\nspit,2020,65.2,0.5\nfill,1994,161.0,2\n"
      + "spit,1850,1e20,1\nfill,2021,199.4,0.5\nspit,1995,77.0,2\nfill,1995,227.0,4\n"
      + "spit,2004,72.0,1.5\nfill,2003,217.5,1.5\nspit,2012,69.4,1\nfill,1994,163.0,1\n",
    "fill,4,1995,2021,linear,-0.983875,0.055334,-0.983875,0.055334,0.000000,,0.113304,"
      + "-0.983875,0.055334,16.113304,,,\n"
      + "spit,4,1995,2020,linear,-0.462971,0.062758,-0.462971,0.062758,0.000000,,0.408999,"
      + "-0.462971,0.062758,16.408999,,,\n",
  )
}

test "years that are left out don't count toward a model's minimum" with scenarios {
  expect_rows(
    "--since 1990",
    four_and_three,
    "four,4,1990,2020,linear,-0.483358,0.079645,-0.483358,0.079645,0.000000,,0.404104,"
      + "-0.483358,0.079645,16.404104,,,\n"
      + "three,3,2000,2020,none,,,,,,,,,,,,,too few distinct years for any model\n",
  )
}

test "a transect with no row left is still reported, with no years and no line" with scenarios {
  expect_rows(
    "--since 1980",
    abandoned + groin,
    "old,0,,,none,,,,,,,,,,,,,too few distinct years for any model\n{groin_since_1980}\n",
  )

  expect_rows(
    "--since 1980 --horizon 2062 --baseline land",
    abandoned,
    "old,0,,,none,,,,,,,,,,,,,,,,,,too few distinct years for any model\n",
  )
}

test "a row that's left out still gives its transect its place" with scenarios {
  expect_rows(
    "--since 1980",
    "headland,1900,140,20\n" + groin + headland,
    "{headland_since_1980}\n{groin_since_1980}\n",
  )
}

test "the line, and whether its horizon is far, go by the rows that are kept" with scenarios {
  expect_rows(
    "--since 1980 --horizon 2062 --baseline land",
    groin + headland,
    "{groin_since_1980}267.509750,2.706581,262.096588,21.203412,linear,{no_acceleration}\n"
      + "{headland_since_1980}6.907727,9.536880,-12.166034,139.566034,accelerating,{far_horizon}\n",
  )
}

test "a year to fit from doesn't quietly take the acceleration out of a line" with scenarios {
  expect_rows(
    "--since 1960 --horizon 2070 --baseline land",
    bluff + "three,1955,44,5\nthree,1988,40.2,3\nthree,2004,37.7,1.5\nthree,2021,31,0.5\n",
    "bluff,4,1972,2021,linear,-1.448982,0.097795,-1.448982,0.097795,0.000000,,6.796541,"
      + "-1.448982,0.097795,22.796541,,,"
      + "61.499651,5.166197,51.167256,81.132744,linear,{no_acceleration}\n"
      + "three,3,1988,2021,none,,,,,,,,,,,,,,,,,,too few distinct years for any model\n",
  )
}

test "of two years to fit from, the last counts" with scenarios {
  expect_rows("--since {each(1950, 2010)} --since 1980", groin, "{groin_since_1980}\n")
}

test "the last of each repeated option counts, with the others in between" with scenarios {
  expect_rows(
    "--since 1900 --baseline land --horizon 2030 --since 1980 --baseline sea",
    abandoned + "new,1970,60,1\nnew,1980,50,1\nnew,1990,54,1\nnew,2000,60,1\nnew,2010,63,1\n",
    "old,0,,,none,,,,,,,,,,,,,,,,,,too few distinct years for any model\n"
      + "new,4,1980,2010,linear,0.450000,0.044721,0.450000,0.044721,0.000000,,"
      + "1.500000,0.450000,0.044721,17.500000,,,"
      + "72.500000,1.643168,75.786335,12.786335,linear,{no_acceleration}\n",
  )
}
