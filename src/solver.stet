// Sweeps a wall until its temperatures settle, or the sweeps run out.
import ./grid { Grid }
import ./mesh { Mesh }
import ./wall { Wall }

// As a share of the heat that enters the wall.
pub const tolerance = 1e-6

// A check costs as much as several sweeps, so it only comes after each round of them.
const sweeps_per_round = 100

// The first round's. It's safe for any wall, and later rounds raise it to suit this one.
const first_factor = 1.5

// Each is in W for each meter of the wall's height, and each degree between indoors and outdoors.
pub data Balance { heat_in: F64, heat_out: F64, stray: F64 }

pub data Round { sweeps: Size, factor: F64 }

pub type Solution {
  pub readonly warmth: Grid,
  pub readonly balance: Balance,
  pub readonly is_settled: Bool,
  pub readonly rounds: List<Round>,
}
  // In a settled wall, the heat that enters is the heat that leaves, to one part in a million.
  claim if @is_settled {
    (@balance.heat_in - @balance.heat_out).abs() <= 1e-6 * @balance.heat_in
  }

pub fn Solution.sweeps(self) -> Int { @rounds.sum(round => round.sweeps) }

// The two flows can cross while both are still wrong, so each cell has to be in balance too.
fn Balance.is_settled(self) -> Bool {
  allowed = tolerance * @heat_in
  (@heat_in - @heat_out).abs() <= allowed and @stray <= allowed
}

pub fn solve(wall: Wall, max_sweeps: Size) -> Solution {
  // It only gives up once it has used every sweep that it was allowed.
  tested claim result.sweeps() <= max_sweeps
  tested claim result.is_settled or result.sweeps() == max_sweeps

  var warmth = first_guess(Mesh(wall, 1)), factor = first_factor
  var rounds = List<Round>(), sweeps_left = max_sweeps
  loop {
    invariant rounds.sum(round => round.sweeps) + sweeps_left == max_sweeps

    balance = balance_of(warmth)
    is_settled = balance.is_settled()
    if is_settled or sweeps_left == 0 { return Solution { warmth, balance, is_settled, rounds } }

    round = Round { sweeps: min(sweeps_per_round, sweeps_left), factor }
    var change = copy warmth
    warmth.sweep(factor, round.sweeps)
    rounds.push(round)
    sweeps_left -= round.sweeps

    change.subtract(warmth)
    if change.estimate_factor() is some(estimate) { factor = max(factor, estimate) }
  }
}

// Returns warmths that fall evenly through the wall.
fn first_guess(mesh: Mesh) -> Grid {
  rows = mesh.rows.size()
  var warmth = Grid(mesh, grid.strip_count(mesh))
  warmth.fill(1.0, (row, columns) => List.filled(columns.size(), F64(rows - row) / F64(rows + 1)))
  warmth
}

fn balance_of(warmth: Grid) -> Balance {
  Balance {
    heat_in: warmth.heat_entering().sum(),
    heat_out: warmth.heat_leaving().sum(),
    stray: warmth.stray_heat(),
  }
}
