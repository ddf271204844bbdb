// Input and options that are refused, with an exit code of 2 and no results.
import server/scenarios { CommandResult, run_command, write_file }
import ./shores { bluff, decade_rows, groin }
import ./tool { expect_rows, header, with_tool }

fn refusal(message: Str) -> CommandResult {
  CommandResult { exit_code: 2, stderr: "retreat-fit: {message}\n" }
}

test "bad input exits with 2, and prints no rates" with scenarios {
  with_tool(() => {
    expect run_command(
      "",
      input: header + decade_rows("a", [4.0, 3.0, 2.0, 1.0], 2.0) + "b,1990,1,0\n",
    ) == refusal("uncertainty: has to be a number above zero, on line 6")
    expect run_command("gone.csv") == refusal("\"gone.csv\": no such file or folder")
    write_file("latin1.csv", [u8(0xe9)])
    expect run_command("latin1.csv") == refusal("the input isn't UTF-8")
  })
}

test "a missing column is refused by name" with scenarios {
  with_tool(() => {
    expect run_command("", input: "transect,year,position\na,1990,100\n")
      == refusal("the header has no column called uncertainty")
  })
}

test "a repeat of a heading that's read is refused by name" with scenarios {
  with_tool(() => {
    expect run_command(
      "",
      input: "transect,year,position,uncertainty,Year\nspit,1955,96.3,5,1956\n",
    ) == refusal("the header has more than one column called year")
  })
}

test "a two-digit year isn't fitted as an ancient one, or left out as one" with scenarios {
  input = header + bluff.replace("2021", "21")
  with_tool(() => {
    expect run_command(each("", "--since 1950"), input: input)
      == refusal("year: has to be from 1000 to 9999, on line 7")
  })
}

test "a row's year may be 1000 or 9999, but not 10000" with scenarios {
  expect_rows(
    "",
    "North Spit,1990,100,1\nNorth Spit,2000,95,1\nNorth Spit,2010,90,1\nNorth Spit,2020,85,1\n"
      + "NorthSpit,1000,5,1\nNorthSpit,9999,4,1\n",
    "North Spit,4,1990,2020,linear,-0.500000,0.044721,-0.500000,0.044721,0.000000,,0.000000,"
      + "-0.500000,0.044721,16.000000,,,\n"
      + "NorthSpit,2,1000,9999,none,,,,,,,,,,,,,too few distinct years for any model\n",
  )

  with_tool(() => {
    expect run_command("", input: header + "a,1000,100,1\na,9999,95,1\na,10000,90,1\n")
      == refusal("year: has to be from 1000 to 9999, on line 4")
  })
}

test "a capital letter doesn't cost a transect its latest survey" with scenarios {
  input = header + bluff.replace("bluff,2021", "Bluff,2021")
  with_tool(() => {
    expect run_command("--horizon 2070 --baseline land", input: input)
      == refusal("transect: looks like the name on line 2 but is typed differently, on line 7")
  })
}

test "a name in Turkish capitals is refused on its own line, after blank rows" with scenarios {
  input = header + "Kıyı,1990,100,1\nKiyi,1990,80,1\n,,,\n\nKIYI,2000,95,1\n"
  with_tool(() => {
    expect run_command("", input: input)
      == refusal("transect: looks like the name on line 3 but is typed differently, on line 6")
  })
}

test "a control character doesn't cost a transect its latest survey" with scenarios {
  control = each("\u{7f}", "\u{0}", "\u{1}", "\u{1b}", "\u{1f}", "\u{81}")
  input = header + bluff.replace("bluff,2021", "bluff{control},2021")
  with_tool(() => {
    expect run_command("", input: input)
      == refusal("transect: looks like the name on line 2 but is typed differently, on line 7")
  })
}

test "a row that would be left out is still checked" with scenarios {
  with_tool(() => {
    expect run_command("--since 1980", input: header + groin.replace("348.5,7", "348.5,0"))
      == refusal("uncertainty: has to be a number above zero, on line 3")
    expect run_command("--since 1980", input: header + "groin\u{a0},1900,400,9\n" + groin)
      == refusal("transect: looks like the name on line 2 but is typed differently, on line 3")
  })
}

test "a second file is refused, and not ignored" with scenarios {
  with_tool(() => {
    write_file("in.csv", header + bluff)
    expect run_command("in.csv in.csv")
      == refusal("too many arguments for [FILE]: expected at most 1 (see --help)")
  })
}

test "a missing or bad option is refused by name" with scenarios {
  (options, message) = each(
    ("--horizon 2070", "--baseline is needed with --horizon"),
    ("--baseline sea", "--horizon is needed with --baseline"),
    ("--horizon 2070.5 --baseline land", "--horizon has to be an integer"),
    ("--horizon 99999999999999999999 --baseline land", "--horizon is out of range"),
    ("--horizon 2070 --baseline north", "--baseline has to be one of land, sea"),
  )

  with_tool(() => {
    expect run_command(
      options,
      input: header + "a,1990,100,1\na,2000,95,1\na,2010,90,1\na,2020,85,1\n",
    ) == refusal("{message} (see --help)")
  })
}

test "a missing or bad year to fit from is refused by name" with scenarios {
  (options, message) = each(
    ("--since 1980.5", "--since has to be an integer"),
    ("--since in.csv", "--since has to be an integer"),
    ("--since=", "--since has to be an integer"),
    ("--since", "--since needs a value after it: YEAR"),
    (
      "--since --horizon 2062 --baseline land",
      "--since needs a value after it, and a value that starts with a dash has to be joined to it",
    ),
    ("--since 99999999999999999999", "--since is out of range"),
  )

  with_tool(() => {
    write_file("in.csv", header + groin)
    expect run_command(options, input: header + groin) == refusal("{message} (see --help)")
  })
}
