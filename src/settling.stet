// Sweeps one grid until its heat balances, choosing the relaxation factor as it goes.
import ./field { Field }
import ./grid { Grid }
import ./mesh { Mesh }
import ./plain { Cells, Run }
import ./wall { Wall }

// Each is in W for each meter of the wall's height, and each degree between indoors and outdoors.
pub data Balance { heat_in: F64, heat_out: F64, stray: F64 }

// Whether the two flows are those of these warmths.
pub spec fn Balance.is_of(self, warmth: Grid) -> Bool {
  identical(@heat_in, warmth.flows_in().sum()) and identical(@heat_out, warmth.flows_out().sum())
}

fn Balance.new(warmth: Grid) -> Balance {
  claim if warmth.is_cell_by_cell { result.is_of(warmth) }

  Balance {
    heat_in: warmth.heat_entering().sum(),
    heat_out: warmth.heat_leaving().sum(),
    stray: warmth.stray_heat(),
  }
}

// The two flows can cross while both are still wrong, so each cell has to be in balance too.
pub fn Balance.is_within(self, tolerance: F64) -> Bool {
  allowed = tolerance * @heat_in
  (@heat_in - @heat_out).abs() <= allowed and @stray <= allowed
}

pub data Round { sweeps: Size, factor: F64 }

// Where the sweeps begin.
pub data Start {
  warmth: Grid,
  factor: F64? = none,  // An estimate of the best one, if a coarser mesh has given one.
}

// Whether the grid is of this wall's own cells, and ready to be swept.
pub spec fn Start.is_for(self, wall: Wall) -> Bool {
  @warmth.holds(@warmth.cells()) and identical(@warmth.wall, wall)
}

pub data Outcome {
  warmth: Grid,
  balance: Balance,
  rounds: List<Round>,
  slowest_error: Field?,  // The shape of the one that was slowest to die out, if any was measured.
}

// It's safe for any wall, and measurements raise it to suit this one.
const first_factor = 1.5

// A measurement costs as much as many sweeps, so it only comes after a round of them.
const sweeps_per_measurement = 100

// Whether these are the warmths that the plain solver gets from the first ones, in these rounds.
pub spec fn follows(warmth: Grid, first: Grid, rounds: [Round]) -> Bool {
  if first.holds(first.cells()) { warmth.holds(plain.solve(first.wall, first.cells(), rounds)) }
}

pub fn settle(mesh: Mesh, take start: Start, tolerance: F64, max_sweeps: Size) -> Outcome {
  // It only gives up once it has used every sweep that it was allowed.
  claim result.rounds.sum(round => round.sweeps) <= max_sweeps
  claim result.balance.is_within(tolerance)
    or result.rounds.sum(round => round.sweeps) == max_sweeps

  // The balance is that of the warmths that it returns, and not of earlier ones.
  claim result.warmth.has_shape_of(start.warmth)
  claim if result.warmth.is_cell_by_cell { result.balance.is_of(result.warmth) }

  // The rounds that it lists are those that it did, no more and no fewer.
  claim follows(result.warmth, start.warmth, result.rounds)

  spec first = start.warmth
  forecast = start.factor.map(factor => Forecast(factor))
  var factor = start.factor else first_factor, warmth = take start.warmth
  var rounds = List<Round>(), done: Size = 0, slowest_error: Field? = none
  loop {
    invariant warmth.has_shape_of(first) and follows(warmth, first, rounds)
    invariant done == rounds.sum(round => round.sweeps) <= max_sweeps

    balance = Balance(warmth)
    if balance.is_within(tolerance) or done == max_sweeps {
      return Outcome { warmth, balance, rounds, slowest_error }
    }

    if forecast is some(trusted) and not trusted.is_overdue(done) {
      excess = balance.stray / (tolerance * balance.heat_in.abs())
      next_check = done + min(trusted.sweeps_to_check(done, excess), max_sweeps - done)
      while done < next_check {
        invariant done == rounds.sum(round => round.sweeps) <= next_check

        round = trusted.round(done, next_check - done)
        warmth.sweep(round.factor, round.sweeps)
        rounds.push(round)
        done += round.sweeps
      }
    } else {
      round = Round { sweeps: min(sweeps_per_measurement, max_sweeps - done), factor }
      change = sweep_and_compare(edit warmth, round)
      rounds.push(round)
      done += round.sweeps
      if change.estimate_factor() is some(estimate) and estimate > factor {
        factor = estimate
        slowest_error = Field(mesh, change)
      }
    }
  }
}

// Returns the smooth part of how a round changes the warmths, which is what's slow to settle.
fn sweep_and_compare(edit warmth: Grid, round: Round) -> Grid {
  claim warmth.has_shape_of(old warmth)
  claim every start: Cells {
    if (old warmth).holds(start) {
      warmth.holds(Run { wall: warmth.wall, start, factor: round.factor }.after(round.sweeps))
    }
  }

  var change = copy warmth
  warmth.sweep(round.factor, round.sweeps)
  change.subtract(warmth)
  change.sweep(1.0, 8)
  change
}

// How a grid should settle, if its best factor is known. With a factor of 2 / (1 + damping), each
// sweep takes about twice `damping` off the logarithm of the error.
type Forecast { damping: F64 }

// An estimate of the factor is always low, and a low factor costs much more than a high one.
fn Forecast.new(factor: F64) -> Forecast { Forecast { damping: 0.9 * (2.0 / factor - 1.0) } }

// Whether the error should have died out well before now, so that the factor must be too low.
fn Forecast.is_overdue(self, done: Size) -> Bool { F64(done) * @damping > 10.0 }

// `excess` is the imbalance, as a multiple of what's allowed. A check costs several sweeps, so the
// next one comes when half of that should be gone. It falls faster at first, as rough errors go.
fn Forecast.sweeps_to_check(self, done: Size, excess: F64) -> Size {
  needed = excess.ln() / (2.0 * @damping)
  wait = min(0.5 * needed, F64(done) + 1.0 / @damping)
  wait.to_int_clamped(8, 1 << 32).round_up(8)
}

// A factor near 2 is slow to remove the roughness of a first guess. So it starts low, and rises.
fn Forecast.round(self, done: Size, most: Size) -> Round {
  sweeps = min(max(done, 8), most)
  middle = F64(done) + F64(sweeps + 1) / 2.0
  Round { sweeps, factor: 2.0 / (1.0 + min(@damping.hypot(0.75 / middle), 1.0)) }
}
