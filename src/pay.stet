// What each crew is due. Pay isn't stored, so it follows loads and rates as they change.
import format
import json { Json }
import ./advances
import ./overruns { Overrun }
import ./rates { Percent, Price, Terms, price_under, terms_in_force }
import ./unpriced { Unpriced }
import ./state { State }
import ./statement { Delivered }
import ./values { CubicMeters, Money }

// A species that's unpriced has no rate or amount.
pub data Line {
  volume: CubicMeters,
  overrun: CubicMeters,
  rate: Price? = none,
  amount: Money? = none,
}

pub Line is Json { writes_null = true }

pub data Figures is Json { earned: Money, advanced: Money, due: Money }

pub data Slip { lines: Map<Text, Line>, figures: Figures }

fn Slip.unpriced_species(self) -> List<Text> {
  @lines.keys().filter(species => @lines.get(species)?.rate is none).sorted()
}

// A permit's counted wood, by crew.
pub data Wood { delivered: Map<Text, Delivered>, overruns: Map<Text, Overrun> }

pub fn wood_on(state: State, permit: Str) -> Wood {
  Wood { delivered: statement.by_crew(state, permit), overruns: overruns.by_crew(state, permit) }
}

fn amount_for(volume: CubicMeters, overrun: CubicMeters, rate: Price, percent: Percent) -> Money {
  claim is_rounded(result.units, exact_amount(volume.units, overrun.units, rate.units, percent))

  // A crew never pays for its own wood, and an overrun never earns it more.
  claim if 0 <= overrun <= volume {
    0 <= result.units and 1_000 * result.units <= rate.units * volume.units + 500
  }

  // In hundredths of a liter, so that nothing is rounded before the end.
  paid_volume = (volume - overrun).units * 100 + overrun.units * percent
  rate.mul_div(paid_volume, 100_000, :half_up) else panic("a permit can't hold that much wood")
}

fn line_for(terms: Terms?, species: Str, volume: CubicMeters, overrun: CubicMeters) -> Line {
  claim result.volume == volume
    and result.overrun == overrun
    and is_priced_by(result, terms, species)

  if terms is some(given) and given.price_of(species) is some(rate) {
    Line { volume, overrun, rate, amount: amount_for(volume, overrun, rate, given.overrun_percent) }
  } else {
    Line { volume, overrun }
  }
}

fn lines_for(terms: Terms?, wood: Wood, crew: Str) -> Map<Text, Line> {
  claim has_lines(result, terms, wood, crew)

  var lines = Map<Text, Line>()
  delivered = wood.delivered.get(crew) else return lines
  for species, volume in delivered.volumes {
    invariant every other: Text {
      lines.has(other) == (delivered.volumes.has(other) and not _rest.has(other))
    }

    invariant are_right(lines, terms, wood, crew)

    overrun = wood.overruns.get(crew)?.get(species) else 0
    lines[species] = line_for(terms, species, volume, overrun)
  }

  lines
}

fn slip_from(state: State, permit: Str, crew: Str, wood: Wood) -> Slip {
  claim has_lines(result.lines, terms_in_force(state, permit, crew), wood, crew)
  claim result.figures.earned.units == result.lines.values().sum(line => line.amount?.units else 0)
  claim result.figures.advanced.units == advances.advanced_cents(state, permit, crew)
  claim result.figures.due.units == result.figures.earned.units - result.figures.advanced.units

  lines = lines_for(rates.latest(state, permit, crew), wood, crew)
  earned = lines.values().sum(line => line.amount else 0)
  advanced = advances.total(state, permit, crew)
  Slip { lines, figures: Figures { earned, advanced, due: earned - advanced } }
}

pub fn slip(state: State, permit: Str, crew: Str) -> Slip {
  slip_from(state, permit, crew, wood_on(state, permit))
}

pub data Payroll is Json {
  crews: Map<Text, Figures>,
  totals: format.Flat<Figures>,
  unpriced: Unpriced,
}

pub fn payroll(state: State, permit: Str, wood: Wood) -> Payroll {
  claim every crew: Text {
    result.crews.has(crew) == is_payee(state, permit, wood, crew)
  }

  claim every crew: Text {
    if result.crews.get(crew) is some(shown) {
      shown == slip_from(state, permit, crew, wood).figures
    }
  }

  var crews = Map<Text, Figures>(), missing = Unpriced()
  names = payees(state, permit, wood).keys()
  for at, crew in names {
    invariant every other: Text { crews.has(other) == names[..at].has(other) }
    invariant every other: Text {
      if crews.get(other) is some(shown) { shown == slip_from(state, permit, other, wood).figures }
    }

    own = slip_from(state, permit, crew, wood)
    crews[crew] = own.figures
    species = own.unpriced_species()
    if not species.is_empty() { missing[crew] = species }
  }

  all = crews.values()
  totals = Figures {
    earned: all.sum(crew => crew.earned),
    advanced: all.sum(crew => crew.advanced),
    due: all.sum(crew => crew.due),
  }

  Payroll { crews, totals: format.Flat(totals), unpriced: missing }
}

// The crews with a counted load, rates or any advance.
fn payees(state: State, permit: Str, wood: Wood) -> Set<Text> {
  claim every crew: Text { result.has(crew) == is_payee(state, permit, wood, crew) }

  var crews = Set.of(wood.delivered.keys())
  for row in state.rates.all().under(permit) {
    invariant every crew: Text {
      crews.has(crew)
        == (wood.delivered.has(crew)
          or (state.rates.row((permit, crew)) is not none
            and not _rest.rows_left().has((permit, crew))))
    }

    crews.add(row.key().1)
  }

  for row in state.advances.all().under(permit) {
    invariant every crew: Text {
      if crews.has(crew) {
        is_payee(state, permit, wood, crew)
      } else {
        not wood.delivered.has(crew) and state.rates.row((permit, crew)) is none
      }
    }

    invariant every crew: Text, id: Text {
      if state.advances.row((permit, crew, id)) is not none {
        crews.has(crew) or _rest.rows_left().has((permit, crew, id))
      }
    }

    crews.add(row.key().1)
  }

  crews
}

// ## What the claims say

// In 100,000ths of a cent, from liters and cents.
spec fn exact_amount(volume: Int, overrun: Int, rate: Int, percent: Int) -> Int {
  rate * (100 * volume - (100 - percent) * overrun)
}

// To the nearest cent, halves up.
spec fn is_rounded(cents: Int, exact: Int) -> Bool {
  if exact >= 0 { 100_000 * cents - 50_000 <= exact < 100_000 * cents + 50_000 }
}

spec fn is_priced_by(line: Line, terms: Terms?, species: Str) -> Bool {
  rate = price_under(terms, species) else return line.rate is none and line.amount is none
  line.rate?.units == rate
    and line.amount is some(amount)
    and terms is some(given)
    and is_rounded(
      amount.units,
      exact_amount(line.volume.units, line.overrun.units, rate, given.overrun_percent),
    )
}

spec fn are_right(lines: Map<Text, Line>, terms: Terms?, wood: Wood, crew: Str) -> Bool {
  every species: Text {
    if lines.get(species) is some(line) {
      wood.delivered.get(crew)?.volumes.get(species) == line.volume
        and line.overrun.units == (wood.overruns.get(crew)?.get(species)?.units else 0)
        and is_priced_by(line, terms, species)
    }
  }
}

spec fn has_lines(lines: Map<Text, Line>, terms: Terms?, wood: Wood, crew: Str) -> Bool {
  are_right(lines, terms, wood, crew) and every species: Text {
    lines.has(species) == (wood.delivered.get(crew)?.volumes.has(species) == true)
  }
}

spec fn is_payee(state: State, permit: Str, wood: Wood, crew: Str) -> Bool {
  wood.delivered.has(crew) or is_on_the_books(state, permit, crew)
}

spec fn is_on_the_books(state: State, permit: Str, crew: Str) -> Bool {
  state.rates.row((permit, crew)) is not none
    or any id: Text { state.advances.row((permit, crew, id)) is not none }
}
