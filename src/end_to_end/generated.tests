// Rules that relate one run to another, on generated rows.
import random
import server/scenarios { run_command }
import ../setback { Baseline }
import ./tool { header, with_tool }
import ./wording { far_horizon, no_acceleration, out_of_reach }

type Name = north | south
type SampleYear = Int where 2000 <= it <= 2009
data Sample { name: Name, year: SampleYear, position: i16, uncertainty: u8 }

// The years run from before every sample's to after them all.
type SinceYear = Int where 1999 <= it <= 2010

fn results_for(samples: [Sample], options: Str) -> List<Text> {
  rows = samples.map(row => "{row.name.name},{row.year},{row.position},{row.uncertainty}.5\n")
  result = run_command(options, input: header + rows.join(""))
  expect result.exit_code == 0
  result.stdout.lines()[1..].map(line => Text(line))
}

test "a transect's row is the same alone, and shuffled among others" (
  samples: List<Sample>,
  seed: Int,
) with scenarios {
  var shuffled = copy samples, rng = random.new(seed)
  rng.shuffle(edit shuffled)
  options = each("", "--horizon 2050 --baseline land")
  with_tool(() => {
    alone = Name.all.flat_map(name => results_for(samples.filter(row => row.name == name), options))
    expect results_for(shuffled, options).sorted() == alone
  })
}

test "a horizon changes no old column but the note, and only adds to that" (
  samples: List<Sample>,
  baseline: Baseline,
) with scenarios {
  options = "--horizon {each(2005, 2012, 2207)} --baseline {baseline.name}"
  line_notes = [far_horizon, no_acceleration, out_of_reach]
  with_tool(() => {
    plain = results_for(samples, "")
    extended = results_for(samples, options)
    expect extended.size == plain.size
    for at, row in extended {
      (before, after) = (plain[at].split(',').list(), row.split(',').list())
      expect after.size == 23 and after[..17] == before[..17]
      kept = after[22].split_text("; ").filter(note => not line_notes.has(note))
      expect kept.join("; ") == before[17]
    }
  })
}

test "fitting from a year on is like trimming the file, but loses and moves no transect" (
  samples: List<Sample>,
  since: SinceYear,
) with scenarios {
  (options, empty_cells) = each(("", 13), ("--horizon 2015 --baseline sea", 18))
  with_tool(() => {
    names = results_for(samples, options).map(row => Text(row.cut(',').0))
    trimmed = results_for(samples.filter(row => row.year >= since), options)
    expect results_for(samples, "--since {since} {options}") == names.map(name => {
      trimmed.first_where(row => row.starts_with("{name},"))
        else "{name},0,,,none{",".repeat(empty_cells)}too few distinct years for any model"
    })
  })
}
