// The rules for notes, written apart from the code that follows them. Only claims use this.
part of notes

// Nobody takes a straight line's setback for one that's safe from an acceleration, when it isn't.
pub proof fn acceleration_is_allowed_for_or_noted(
  chosen: Fit,
  candidates: [Fit],
  record: [Vintage],
  horizon: Horizon,
) {
  require chosen.model == :linear
  claim if setback.line_for(chosen, candidates, record, horizon) returns line
      and on_fit(chosen, record.size, :drawn(line)) returns note {
    setback.allows_for_acceleration(line, candidates, record, horizon)
      or warns_of_acceleration(note)
  }
}

spec fn warns_of_acceleration(note: Str) -> Bool { note.contains(Note.no_acceleration.text()) }

// A planner may take "accelerating" at its word, unless the note says otherwise.
pub spec fn accelerates_unless_noted(note: Str, chosen: Fit) -> Bool {
  opaque
  chosen.model != :accelerating
    or note.starts_with("turned around")
    or note.starts_with("slowing down")
    or (number(chosen.rates.mean.value).to_float() is some(mean)
      and number(chosen.rates.latest.value).to_float() is some(latest)
      and (latest <= mean <= 0.0 or 0.0 <= mean <= latest))
}

// The text has each note that's due, in order, and nothing else.
pub spec fn are_all_due(note: Str, chosen: Fit, years: Size, outcome: LineOutcome) -> Bool {
  opaque
  some(chi_square) = number(chosen.chi_square).to_float() else return false
  is_poor = chi_square > 4.0 * scatter.spare_years(chosen, years)
  line_note = line_note_for(outcome)
  poor_fit = Note.poor_fit.text()
  match caveat_for(chosen, years) {
    some(first) if line_note != "" and is_poor => note == "{first.text()}; {line_note}; {poor_fit}"
    some(first) if line_note != "" => note == "{first.text()}; {line_note}"
    some(first) if is_poor => note == "{first.text()}; {poor_fit}"
    some(only) => note == only.text()
    none if line_note != "" and is_poor => note == "{line_note}; {poor_fit}"
    none if is_poor => note == poor_fit
    none => note == line_note
  }
}

spec fn caveat_for(chosen: Fit, years: Size) -> Note? {
  Rates { mean, latest, .. } = chosen.rates
  match chosen.model {
    :linear => none
    :accelerating =>
      trend_of(try number(mean.value).to_float(), try number(latest.value).to_float())
    :saturating => match scatter.full_error(latest, chosen, years) {
      none => :already_level
      some(error) if error < latest.value.abs() => none
      else => :poorly_known
    }
  }
}

spec fn trend_of(mean: F64, latest: F64) -> Note? {
  if mean <= 0.0 < latest or latest < 0.0 <= mean { return :turned_around }
  if latest.abs() < mean.abs() { :slowing_down } else { none }
}

spec fn line_note_for(outcome: LineOutcome) -> Str {
  (far_horizon, no_acceleration) = (Note.far_horizon.text(), Note.no_acceleration.text())
  match outcome {
    :no_line(:out_of_reach) => Note.out_of_reach.text()
    :no_line(:too_large) => Note.too_large.text()
    :drawn(line) if line.is_far and line.omits_acceleration => "{far_horizon}; {no_acceleration}"
    :drawn(line) if line.is_far => far_horizon
    :drawn(line) if line.omits_acceleration => no_acceleration
    :drawn(_) | :not_asked => ""
  }
}
