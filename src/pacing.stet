// How a search spends its budget. It goes in rounds, in which the groups take turns, and it cools
// as the rounds go by.

// Taking the scorer's focus around the groups costs a few runs of every job, even of those that
// can't move. So a round has at least this many moves for each job, if the budget allows.
const moves_per_job = 4

pub fn count_rounds(budget: Int, jobs: Int) -> Int { max(budget / jobs / moves_per_job, 1) }

// Moves that are still to be handed out, evenly among that many shares.
pub data Pool { moves: Int, shares: Int }

// Returns the moves for some of the shares. What's rounded off stays in the pool for the others.
pub fn Pool.draw(edit self, shares: Int) -> Int {
  drawn = @moves * shares / @shares
  @moves -= drawn
  @shares -= shares
  drawn
}

// The odds double at each stage, up to a limit at which a worse order is hardly ever taken. They
// reach it with three stages to go, so those only settle the order that the search has come to.
const stages = 16
const first_odds = 8
const last_odds = 65_536

// In this round, a move that adds one change is taken once in that many times.
pub fn odds_in(round: Int, rounds: Int) -> Int {
  // However few rounds there are, the last is in the last stage.
  stage = ((round + 1) * stages - 1) / rounds
  min(first_odds << stage, last_odds)
}
