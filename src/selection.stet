// Decides which model describes a transect.
import ./fits { Fit }
import ./gauss_newton { Breakdown }
import ./models { Model }
import ./vintages { Vintage }

pub type Outcome =
  | too_few_years
  | broke_down(Model, Breakdown)
  | fitted(chosen: Fit, candidates: List<Fit>)

pub data Analysis { record: List<Vintage>, outcome: Outcome }

// The spec's rule for the winner.
spec fn is_best(chosen: Fit, candidates: [Fit]) -> Bool {
  (any candidate in candidates { identical(candidate, chosen) }) and every other in candidates {
    chosen.aicc < other.aicc
      or (chosen.aicc == other.aicc and chosen.model.parameter_count <= other.model.parameter_count)
  }
}

// Of two with the same AICc and the same parameter count, it keeps the earlier.
fn choose(candidates: [Fit]) -> Fit? {
  claim (result is none) == candidates.is_empty()
  claim if result is some(chosen) { is_best(chosen, candidates) }

  candidates.min_by(candidate => (F64(candidate.aicc), candidate.model.parameter_count))
}

// If one model breaks down, none is chosen, since that one might have been the best.
fn compare_models(record: [Vintage]) -> Outcome {
  proved require vintages.is_chronological(record)
  claim (result is :too_few_years) == (record.size < 4)
  claim if result is :fitted(chosen, candidates) { is_best(chosen, candidates) }
  claim if result is :fitted(_, candidates) {
    every model: Model {
      candidates.any(candidate => candidate.model == model)
        == (record.size >= model.parameter_count + 2)
    }
  }

  // Nobody is told that a retreat is speeding up or leveling off on the strength of four photos.
  claim if result is :fitted(chosen, _) and record.size < 5 { chosen.model == :linear }

  var candidates = List<Fit>()
  for model in Model.all {
    if not fits.qualifies(model, record.size) { continue }
    candidates.push(fits.fit(model, record) catch reason { return :broke_down(model, reason) })
  }

  chosen = choose(candidates) else return :too_few_years
  :fitted(chosen, candidates)
}

// Takes a transect's entries in any order, with or without repeated years.
pub fn analyze(entries: [Vintage]) -> Analysis {
  record = vintages.merge(entries)
  outcome = compare_models(record)
  Analysis { record, outcome }
}
