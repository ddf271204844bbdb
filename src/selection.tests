import random
import ./fits { Finite }
import ./samples { decades }

fn entries(rows: [(Int, F64)]) -> List<Vintage> {
  rows.map(((year, position)) => Vintage { year, position, uncertainty: 1.0 })
}

fn winner(transect: [Vintage]) -> Model? {
  if analyze(transect).outcome is :fitted(chosen, _) { chosen.model } else { none }
}

test "each model wins on its own kind of shoreline" {
  expect winner(decades([100.0, 91.0, 80.0, 69.0, 61.0, 50.0])) == :linear
  expect winner(decades([100.0, 98.0, 92.0, 82.0, 68.0, 50.0])) == :accelerating
  expect winner(decades([164.0, 132.0, 116.0, 108.0, 104.0, 102.0])) == :saturating
  expect winner(decades([100.0, 69.0, 70.0, 71.0, 70.0, 70.0])) == :saturating
  expect winner(decades([7.0; 6])) == :linear
}

test "a first vintage that's given next to no weight doesn't hide a shoreline that levels off" {
  halving = List.filled_by(6, at => (2000 + 2 * at, 100.0 + 64.0 * 0.5.powi(at)))
  vague = Vintage { year: 1850, position: 200.0, uncertainty: 1e30 }
  expect analyze([vague] + entries(halving)).outcome is :fitted(chosen, _)
    and chosen.model == :saturating
    and chosen.rates.latest.value.is_near(-(2.0.ln()), 1e-6)
}

// No file can give this, since such a year is refused as it's read.
test "a vintage of placeholders gives a breakdown, and not the wrong rate" {
  parabola = List.filled_by(6, at => (2000 + at, 100.0 - 2.0 * F64(at * at)))
  placeholders = Vintage { year: 999_999_999, position: 0.0, uncertainty: 3.4e38 }
  expect analyze(entries(parabola) + [placeholders]).outcome is :broke_down(_, :out_of_range)
}

test "a perfect parabola needs five years, and anything needs four" {
  parabola = decades([900.0, 800.0, 500.0, 0.0, -700.0])
  expect winner(parabola) == :accelerating
  expect winner(parabola[..4]) == :linear
  expect analyze(parabola[..each(0..4)]).outcome is :too_few_years
}

test "repeated years don't count toward the minimum" {
  three_years = decades([900.0, 800.0, 500.0])
  expect analyze(three_years + three_years).outcome is :too_few_years
  four_years = decades([900.0, 800.0, 500.0, 0.0])
  expect winner(four_years + four_years) == :linear
}

test "a tie on real data goes to the line, whatever the rounding errors" {
  // The parabola lowers chi-square by 14 * bend², and with five years its penalty is 20 more.
  offset = F64(each(0..50)) * 1.7
  for (excess, expected) in [(0.0, Model.linear), (1e-5, Model.accelerating)] {
    bend = ((20.0 + excess) / 14.0).sqrt()
    transect = decades([-2.0, -1.0, 0.0, 1.0, 2.0].map(t => offset * (1.0 - t) - bend * t * t))
    expect winner(transect) == expected
  }
}

fn scored(model: Model, aicc: Finite) -> Fit { Fit { ..fits.fit(model, decades([0.0; 5])), aicc } }

test "a tie goes to the line and then to the accelerating curve, in any order" {
  var models = copy Model.all
  models.swap(0, each(0..3))
  models.swap(1, each(1..3))
  expect choose(models.map(model => scored(model, 9.0)))?.model == :linear
  expect choose(models.map(model => scored(model, if model == :linear { 9.5 } else { 9.0 })))?.model
    == :accelerating
}

test "a tie between the two curves on real data goes to the accelerating one" {
  parabola = [100.0, 64.0, 36.0, 16.0, 4.0, 0.0]
  halving = [100.0, 50.0, 25.0, 12.5, 6.25, 3.125]

  // Each curve wins on its own shape, so some blend of the two shapes is a tie.
  var low = 0.0, high = 1.0
  for _ in 0..60 {
    share = (low + high) / 2.0
    blend = decades(List.filled_by(6, at => parabola[at] + share * (halving[at] - parabola[at])))
    :fitted(chosen, [_, accelerating, saturating]) =
      analyze(blend).outcome else panic("all three models qualify")
    if accelerating.aicc == saturating.aicc {
      expect chosen.model == :accelerating
      return
    }

    if accelerating.aicc < saturating.aicc { low = share } else { high = share }
  }

  panic("no tie was found")
}

test "a breakdown leaves the transect without a model" {
  expect analyze(decades([0.0, 1e200, 0.0, 0.0])).outcome == :broke_down(:linear, :out_of_range)
}

data Sample { year: u8, position: i16, uncertainty: u8 }

test "ordinary numbers never break down, and a curve only wins by fitting better" (
  samples: List<Sample>,
) {
  outcome = analyze(samples.map(sample => Vintage {
    year: 1800 + Int(sample.year),
    position: F64(sample.position) / 10.0,
    uncertainty: (F64(sample.uncertainty) + 1.0) / 10.0,
  })).outcome

  expect outcome is not :broke_down(_, _)
  if outcome is :fitted(chosen, candidates) and chosen.model != :linear {
    expect chosen.chi_square < candidates[0].chi_square - 2.0
  }
}

type Shape = still | steady | speeding_up | leveling | jump | swinging

// Random numbers seldom lie on a curve, and it's near a perfect fit that rounding decides a step.
test "no shape of shoreline breaks down, whether it's exact, noisy or far off its uncertainties" (
  shape: Shape,
  seed: Int,
) {
  var rng = random.new(seed), year = 1800, transect = List<Vintage>()
  noise = each(0.0, 1.0, 100.0)
  size = 10.0.pow(5.0 * rng.float() - 2.0)
  decay = 10.0.pow(6.0 * rng.float() - 5.0)
  for _ in 0..rng.between(5, 20) {
    age = F64(year - 1800)
    share = match shape {
      :still => 0.0
      :steady => age / 100.0
      :speeding_up => (age / 100.0).powi(2)
      :leveling => -(-decay * age).expm1()
      :jump => min(age, 1.0)
      :swinging => age.sin()
    }

    uncertainty = 10.0.pow(4.0 * rng.float() - 2.0)
    position = 5e6 - size * share + noise * uncertainty * rng.normal()
    transect.push(Vintage { year, position, uncertainty })
    year += rng.between(1, 1 + rng.below(60))
  }

  expect analyze(transect).outcome is :fitted(_, [_, _, _])
}

test "no numbers at all make it panic or hang" (transect: List<Vintage>) { _ = analyze(transect) }
