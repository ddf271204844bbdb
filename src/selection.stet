// Decides which model describes a transect.
import ./fits { Fit }
import ./gauss_newton { Breakdown }
import ./models { Model }
import ./vintages { Vintage }

pub type Outcome =
  | too_few_years
  | broke_down(Model, Breakdown)
  | fitted(chosen: Fit, candidates: List<Fit>)

pub data Analysis { record: List<Vintage>, outcome: Outcome }

// The spec gives a tie to the model with fewer parameters, and NOTES.md settles the two curves'.
spec fn wins_a_tie(model: Model, other: Model) -> Bool {
  model.parameter_count < other.parameter_count or (model == :accelerating and other == :saturating)
}

spec fn is_best(chosen: Fit, candidates: [Fit]) -> Bool {
  (any candidate in candidates { identical(candidate, chosen) }) and every other in candidates {
    chosen.aicc < other.aicc
      or (chosen.aicc == other.aicc
        and (chosen.model == other.model or wins_a_tie(chosen.model, other.model)))
  }
}

spec fn has_years_for(model: Model, record: [Vintage]) -> Bool {
  vintages.is_chronological(record) and record.size >= model.parameter_count + 2
}

// Each model that qualifies is there, as its own fit to this record, and no other is.
spec fn are_candidates(candidates: [Fit], record: [Vintage]) -> Bool {
  (every model: Model {
    candidates.count(candidate => candidate.model == model) == Int(has_years_for(model, record))
  })
    and every candidate in candidates {
      has_years_for(candidate.model, record)
        and fits.fit(candidate.model, record) returns fitted
        and identical(candidate, fitted)
        and fits.has_right_aicc(candidate, record.size)
    }
}

spec fn follows_the_rules(outcome: Outcome, record: [Vintage]) -> Bool {
  match outcome {
    :too_few_years => record.size < 4
    :broke_down(model, reason) =>
      has_years_for(model, record) and fits.fit(model, record) fails failure and failure == reason
    :fitted(chosen, candidates) =>
      are_candidates(candidates, record) and is_best(chosen, candidates)
  }
}

// A tie goes to the model that's declared first, whatever order the candidates are in.
fn choose(candidates: [Fit]) -> Fit? {
  claim (result is none) == candidates.is_empty()
  claim if result is some(chosen) { is_best(chosen, candidates) }

  candidates.min_by(candidate => (F64(candidate.aicc), Int(candidate.model)))
}

// If one model breaks down, none is chosen, since that one might have been the best.
fn compare_models(record: [Vintage]) -> Outcome {
  proved require vintages.is_chronological(record)
  claim follows_the_rules(result, record)

  var candidates = List<Fit>()
  for model in Model.all {
    if not fits.qualifies(model, record.size) { continue }
    candidates.push(fits.fit(model, record) catch reason { return :broke_down(model, reason) })
  }

  chosen = choose(candidates) else return :too_few_years
  :fitted(chosen, candidates)
}

// The record has each of the entries' years once, so its size is the count of distinct years.
pub spec fn is_analysis_of(analysis: Analysis, entries: [Vintage]) -> Bool {
  vintages.is_chronological(analysis.record)
    and (every entry in entries { vintages.has_year(analysis.record, entry.year) })
    and (every vintage in analysis.record { vintages.has_year(entries, vintage.year) })
    and follows_the_rules(analysis.outcome, analysis.record)
}

// Takes a transect's entries in any order, with or without repeated years.
pub fn analyze(entries: [Vintage]) -> Analysis {
  claim is_analysis_of(result, entries)
  claim identical(result.record, vintages.merge(entries))

  // Nobody is given a rate from three photos, or told of a curve on the strength of four.
  claim if result.record.size < 4 { result.outcome is :too_few_years }
  claim if result.outcome is :fitted(chosen, _) and result.record.size < 5 {
    chosen.model == :linear
  }

  record = vintages.merge(entries)
  outcome = compare_models(record)
  Analysis { record, outcome }
}

// With main's `analyze_all`, this says that a result depends only on which rows the transect has.
pub proof fn order_is_ignored(a: [Vintage], b: [Vintage]) {
  require is_permutation(a, b)
  claim if analyze(a) returns first and analyze(b) returns second { identical(first, second) }

  vintages.order_is_ignored(a, b)
}
