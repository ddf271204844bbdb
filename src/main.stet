// retreat-fit [--since YEAR] [--horizon YEAR --baseline land|sea] [FILE]
//
// Reads shoreline positions, and prints each transect's model, rates and standard errors, and
// its setback line if there's a horizon.
import cli
import error
import io
import system
import ./grouping
import ./report { Transect }
import ./selection
import ./setback { Baseline, Horizon }
import ./survey

// Fits linear, accelerating and saturating shoreline models to each transect, picks one by
// small-sample AIC, and prints its rates and standard errors as CSV.
data Options {
  file: cli.FileOrDash?,  // CSV with transect, year, position and uncertainty (default: stdin)
  since: Int?,            // fit only the rows of this year and later
  horizon: Int?,          // add a setback line for this year (needs --baseline)
  baseline: Baseline?,    // where the baseline lies: with land, smaller positions are landward
}
  where horizon is none or baseline is not none, "--baseline is needed with --horizon",
    baseline is none or horizon is not none, "--horizon is needed with --baseline"

Options is cli.Cli {
  file as "FILE",
  since as "--since YEAR",
  horizon as "--horizon YEAR",
  baseline as "--baseline SIDE"
}

fn horizon_of(options: Options) -> Horizon? {
  Horizon { year: try options.horizon, baseline: try options.baseline }
}

fn read_rows(file: cli.FileOrDash?) -> List<survey.Row> {
  input = io.reader_or_stdin(file?.path())
  survey.read_rows(input.read_all().into_text() else fail error.other("the input isn't UTF-8"))
}

fn analyze_all(rows: [survey.Row], since: Int?) -> List<Transect> {
  claim every row in rows { result.count(transect => transect.name == row.transect) == 1 }
  claim every transect in result {
    any row in rows { row.transect == transect.name }
  }

  claim result.map(transect => transect.name) == grouping.names_in(rows)
  claim every transect in result {
    own = grouping.kept_entries(rows, transect.name, since)
    identical(transect.analysis, selection.analyze(own))
      and selection.is_analysis_of(transect.analysis, own)
  }

  grouping.by_transect(rows, since)
    .map((name, entries) => { Transect { name, analysis: selection.analyze(entries) } })
}

// The report is made from these transects, and nothing else of the rows reaches it.
pub proof fn old_measurements_are_ignored(a: [survey.Row], b: [survey.Row], since: Int) {
  require grouping.differ_only_before(a, b, since)
  claim if analyze_all(a, since) returns first and analyze_all(b, since) returns second {
    identical(first, second)
  }

  grouping.old_measurements_are_ignored(a, b, since)
}

pub proof fn early_year_changes_nothing(rows: [survey.Row], since: Int) {
  require every row in rows { row.year >= since }
  claim if analyze_all(rows, since) returns cut and analyze_all(rows, none) returns whole {
    identical(cut, whole)
  }

  grouping.early_year_changes_nothing(rows, since)
}

fn complain(exit_code: u8, message: Str) -> u8 {
  io.report(exit_code, "retreat-fit: {system.unquoted_line(message)}")
}

// Returns the exit code.
fn print_report(file: cli.FileOrDash?, since: Int?, horizon: Horizon?) -> u8 {
  claim result <= 3
  claim (result == 2) == (read_rows failed _)
  claim (result == 3) == (io.with_stdout failed _)
  claim if result == 2 { io.printed() == "" }
  claim if result <= 1 {
    any read_rows(_) returned rows {
      any analyze_all(given, year) returned transects {
        identical(given, rows)
          and year == since
          and io.printed() is some(output)
          and report.is_report_of(output, transects, horizon)
          and (result == 1)
            == transects.any(transect => transect.analysis.outcome is :broke_down(_, _))
      }
    }
  }

  rows = read_rows(file) catch e { return complain(2, "{e}") }
  transects = analyze_all(rows, since)
  io.with_stdout(add => add(report.to_csv(transects, horizon))) catch e {
    return complain(3, "the output is incomplete: {e}")
  }

  failures = transects.count(transect => transect.analysis.outcome is :broke_down(_, _))
  if failures == 0 { return 0 }
  complain(1, "the fit failed for {failures} of the transects: see the note column")
}

fn main() -> u8 {
  // What `print_report` claims is true of the whole run, unless the command line ends it first.
  claim print_report.calls.size + cli.report.calls.size == 1
  claim every print_report(_, _, _) returned exit_code { result == exit_code }
  claim never uses Stdout except [print_report, cli.read, cli.report]

  options = cli.read<Options>("retreat-fit") catch e { return cli.report(e) }
  print_report(options.file, options.since, horizon_of(options))
}
