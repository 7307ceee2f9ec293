// What each crew is due. Pay isn't stored, so it follows loads and rates as they change.
import format
import json { Json }
import ./advances
import ./overruns { Overrun }
import ./rates { Percent, Price, Terms }
import ./unpriced { Unpriced }
import ./state { State }
import ./statement { Delivered }
import ./values { CubicMeters, Money }

// A species that's unpriced has no rate or amount.
pub data Line {
  volume: CubicMeters,
  overrun: CubicMeters,
  rate: Price? = none,
  amount: Money? = none,
}

pub Line is Json { writes_null = true }

pub data Figures is Json { earned: Money, advanced: Money, due: Money }

pub data Slip { lines: Map<Text, Line>, figures: Figures }

fn Slip.unpriced_species(self) -> List<Text> {
  @lines.keys().filter(species => @lines.get(species)?.rate is none).sorted()
}

// A permit's counted wood, by crew.
pub data Wood { delivered: Map<Text, Delivered>, overruns: Map<Text, Overrun> }

pub fn wood_on(state: State, permit: Str) -> Wood {
  Wood { delivered: statement.by_crew(state, permit), overruns: overruns.by_crew(state, permit) }
}

fn amount_for(volume: CubicMeters, overrun: CubicMeters, rate: Price, percent: Percent) -> Money {
  // In hundredths of a liter, so that nothing is rounded before the end.
  paid_volume = (volume - overrun).units * 100 + overrun.units * percent
  rate.mul_div(paid_volume, 100_000, :half_up) else panic("a permit can't hold that much wood")
}

fn line_for(terms: Terms?, species: Str, volume: CubicMeters, overrun: CubicMeters) -> Line {
  if terms is some(given) and given.price_of(species) is some(rate) {
    Line { volume, overrun, rate, amount: amount_for(volume, overrun, rate, given.overrun_percent) }
  } else {
    Line { volume, overrun }
  }
}

fn lines_for(terms: Terms?, wood: Wood, crew: Str) -> Map<Text, Line> {
  var lines = Map<Text, Line>()
  delivered = wood.delivered.get(crew) else return lines
  for species, volume in delivered.volumes {
    overrun = wood.overruns.get(crew)?.get(species) else 0
    lines[species] = line_for(terms, species, volume, overrun)
  }

  lines
}

fn slip_from(state: State, permit: Str, crew: Str, wood: Wood) -> Slip {
  lines = lines_for(rates.latest(state, permit, crew), wood, crew)
  earned = lines.values().sum(line => line.amount else 0)
  advanced = advances.total(state, permit, crew)
  Slip { lines, figures: Figures { earned, advanced, due: earned - advanced } }
}

pub fn slip(state: State, permit: Str, crew: Str) -> Slip {
  slip_from(state, permit, crew, wood_on(state, permit))
}

pub data Payroll is Json {
  crews: Map<Text, Figures>,
  totals: format.Flat<Figures>,
  unpriced: Unpriced,
}

pub fn payroll(state: State, permit: Str, wood: Wood) -> Payroll {
  var crews = Map<Text, Figures>(), missing = Unpriced()
  for crew in payees(state, permit, wood) {
    own = slip_from(state, permit, crew, wood)
    crews[crew] = own.figures
    species = own.unpriced_species()
    if not species.is_empty() { missing[crew] = species }
  }

  all = crews.values()
  totals = Figures {
    earned: all.sum(crew => crew.earned),
    advanced: all.sum(crew => crew.advanced),
    due: all.sum(crew => crew.due),
  }

  Payroll { crews, totals: format.Flat(totals), unpriced: missing }
}

// The crews with a counted load, rates or any advance.
fn payees(state: State, permit: Str, wood: Wood) -> Set<Text> {
  var crews = Set.of(wood.delivered.keys())
  for row in state.rates.all().under(permit) { crews.add(row.key().1) }
  for row in state.advances.all().under(permit) { crews.add(row.key().1) }
  crews
}
