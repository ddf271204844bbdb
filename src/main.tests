// The command's input, output and exit codes. end_to_end/ has its other tests, by subject.
import server/scenarios { CommandResult, run_command, write_file }
import ./end_to_end/shores { decade_rows }
import ./end_to_end/tool { expect_rows, header, output_header, with_tool }

const line_row = "a,4,1990,2020,linear,-1.000000,0.089443,-1.000000,0.089443,0.000000,,1.000000,"
  + "-1.000000,0.089443,17.000000,,,\n"

test "a file and standard input give the same" with scenarios {
  input = header + decade_rows("a", [101.0, 89.0, 79.0, 71.0], 2.0)
  with_tool(() => {
    write_file("in.csv", input)
    expected = CommandResult { stdout: output_header + line_row }
    expect run_command("in.csv") == expected
    expect run_command("-", input: input) == expected
  })
}

test "a spreadsheet's export is fitted, with its blank rows and quoted line breaks" with scenarios {
  input = "\u{feff},,\r\nYear, Source,UNCERTAINTY,Position,Transect\r\n"
    + "1990,photo,2,101,\"Pier, north\"\r\n,,,,\r\n"
    + " 2000 ,\"map\r\nsheet 2\",2,89,\"Pier, north\"\r\n\r\n"
    + "2010,photo,2,79,\"Pier, north\"\r\n2020,lidar,2,7.1e1,\"Pier, north\"\r\n"
  with_tool(() => {
    expect run_command("-", input: input)
      == CommandResult { stdout: output_header + line_row.replace("a,4,", "\"Pier, north\",4,") }
  })
}

test "a joined table is fitted, though it repeats headings that aren't read" with scenarios {
  input = "id,transect,year,position,uncertainty,source,ID,source\n"
    + "1,spit,1955,96.3,5,photo,1,lidar\n"
    + "2,spit,1988,81.5,3,photo,2,lidar\n"
    + "3,spit,2004,72,1.5,photo,3,lidar\n"
    + "4,spit,2004,72,1.5,photo,4,lidar\n"
    + "5,spit,2021,65.2,0.5,photo,5,lidar\n"
  with_tool(() => {
    expect run_command("", input: input) == CommandResult {
      stdout: output_header
        + "spit,4,1955,2021,linear,-0.446652,0.046569,-0.446652,0.046569,0.000000,,0.891542,"
        + "-0.446652,0.046569,16.891542,,,\n",
    }
  })
}

test "no rows give just the header" with scenarios { expect_rows("", "", "") }

test "four rows in three years are reported without a fit" with scenarios {
  expect_rows(
    "",
    decade_rows("\"Pier, 007\"", [3.0, 2.0, 1.0], 2.0) + "\"Pier, 007\",2010,2.5,1\n",
    "\"Pier, 007\",3,2000,2020,none,,,,,,,,,,,,,too few distinct years for any model\n",
  )
}

test "a breakdown exits with 1, and the other transects are still reported" with scenarios {
  input = header
    + decade_rows("z", [0.0, 1e200, 0.0, 0.0], 2.0)
    + decade_rows("a", [101.0, 89.0, 79.0, 71.0], 2.0)
  with_tool(() => {
    expect run_command("", input: input) == CommandResult {
      exit_code: 1,
      stdout: output_header
        + "z,4,1990,2020,none,,,,,,,,,,,,,"
        + "the linear fit failed: the numbers are too extreme to calculate with\n"
        + line_row,
      stderr: "retreat-fit: the fit failed for 1 of the transects: see the note column\n",
    }
  })
}

test "the help gives every option" with scenarios {
  with_tool(() => {
    help = run_command("--help").stdout
    expect help.contains("--horizon YEAR") and help.contains("--baseline SIDE")
    expect help.contains("one of land, sea")
    expect help.contains("--since YEAR")
  })
}
