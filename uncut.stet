// Proves connections in Hex and other side-to-side connection games, on any map.

pub module

import ./analysis
import ./game/board
import ./game/position
import ./links/connection
import ./search/limits
import ./search/links
import ./solve/grades
import ./solve/grading
import ./solve/plan
import ./solve/solution

pub type Player = board.Player
pub type Cell = board.Cell
pub type Spot = board.Spot
pub type Shores = board.Shores
pub type Board = board.Board
pub type NoSuchCell = board.NoSuchCell
pub type Position = position.Position
pub type IllegalMove = position.IllegalMove
pub type Connection = connection.Connection
pub type NoReply = connection.NoReply
pub type CannotJoin = connection.CannotJoin
pub type Links = links.Links
pub type Limits = limits.Limits
pub type ListSize = limits.ListSize
pub type Branches = limits.Branches
pub type Analysis = analysis.Analysis
pub type Solution = solution.Solution
pub type Outcome = solution.Outcome
pub type Plan = plan.Plan
pub type WrongTime = plan.WrongTime
pub type Grade = grades.Grade
pub type GradedMove = grades.GradedMove

// Returns a grade for each empty cell, in rising order, or nothing if the game is finished.
pub fn grade_moves(
  position: Position,
  to_move: Player,
  limits: Limits = Limits {},
) -> List<GradedMove> {
  grading.grade_moves(position, to_move, limits)
}
