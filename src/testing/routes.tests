// Matches the slow count's lots with the program's ties.
import ../draws { Draws, TieId }
import ./slow_count { History, Lot }

// Returns the tie that each of the history's lots is. They have to lead to the history's board.
pub fn route(draws: Draws, history: History) -> List<(TieId, Lot)> {
  var stop = copy draws.first, visits = List<(TieId, Lot)>()
  for lot in history.lots() {
    :tie(id) = stop else panic("the slow count has a tie here")
    branch = draws.ties[id].branches.first_where(each => each.loser == lot.loser)
      else panic("the slow count's loser is in the tie")
    stop = branch.next
    visits.push((id, lot))
  }

  expect stop == :board(history.board)
  visits
}
