// Sweeps a wall until its temperatures settle, or the sweeps run out.
import ./first_guess
import ./grid { Grid }
import ./mesh { Mesh }
import ./plain
import ./settling { Balance, Outcome, Round }
import ./wall { Wall }

// As a share of the heat that enters the wall.
pub const tolerance = 1e-6

pub type Solution {
  pub readonly warmth: Grid,
  pub readonly balance: Balance,
  pub readonly is_settled: Bool,
  pub readonly rounds: List<Round>,
}
  // In a settled wall, the heat that enters is the heat that leaves, to one part in a million.
  claim if @is_settled {
    (@balance.heat_in - @balance.heat_out).abs() <= 1e-6 * @balance.heat_in
  }

  // Those two flows are what the wall's own materials pass at these warmths.
  claim @warmth.is_cell_by_cell and @balance.is_of(@warmth)

pub fn Solution.sweeps(self) -> Int { @rounds.sum(round => round.sweeps) }

// In W/(m²·K).
pub fn Solution.u_value(self, wall: Wall) -> F64 { @balance.heat_in / wall.width_meters() }

// Tests lower `small_mesh`, so that their small walls start from coarser meshes too.
pub fn solve(wall: Wall, max_sweeps: Size, small_mesh: Size = first_guess.small_mesh) -> Solution {
  claim identical(result.warmth.wall, wall)
  claim result.is_settled == result.balance.is_within(tolerance)

  // Each cell has the very bits that the plain solver gets, from the same first guess, in the very
  // sweeps that are counted.
  spec guess = first_guess.for_wall(wall, max_sweeps, small_mesh).warmth.cells()
  claim every row in 0..wall.rows {
    every column in 0..wall.columns {
      identical(
        result.warmth.at(column, row),
        plain.solve(wall, guess, result.rounds).at(column, row),
      )
    }
  }

  // It only gives up once it has used every sweep that it was allowed.
  claim result.sweeps() <= max_sweeps
  claim result.is_settled or result.sweeps() == max_sweeps

  start = first_guess.for_wall(wall, max_sweeps, small_mesh)
  Outcome { warmth, balance, rounds, .. } =
    settling.settle(Mesh(wall, 1), start, tolerance, max_sweeps)
  proof warmth.reads_what_it_holds(plain.solve(wall, guess, rounds))
  Solution { warmth, balance, is_settled: balance.is_within(tolerance), rounds }
}
