// Runs the real main on a simulated machine, for src/main.tests and the tests in this folder.
import server/scenarios { CommandResult, run_command, write_file }
import ../main

pub const header = "transect,year,position,uncertainty\n"

pub const output_header = "transect,vintages,first_year,last_year,model,mean_rate,mean_rate_se,"
  + "latest_rate,latest_rate_se,acceleration,acceleration_se,chi_square,linear_rate,linear_rate_se,"
  + "aicc_linear,aicc_accelerating,aicc_saturating,note\n"

pub const horizon_header = output_header.replace(
  "note",
  "projected_position,projected_position_se,setback_position,setback_distance,setback_from,note",
)

pub fn with_tool(scene: fn()) { scenarios.run(main.main, autostart: false, scene) }

// Gives the tool these rows as a file, and then on standard input. Each time it has to print the
// headings for its options, and then exactly the expected rows.
pub fn expect_rows(options: Str, rows: Str, expected: Str) {
  headings = if options.contains("--horizon") { horizon_header } else { output_header }
  result = CommandResult { stdout: headings + expected }
  with_tool(() => {
    write_file("shorelines.csv", header + rows)
    expect run_command("{options} shorelines.csv") == result
    expect run_command(options, input: header + rows) == result
  })
}
