// How long each board has kept others waiting on one upload, over all of its transfers. That lasts
// when they've ended, and nothing is given back to it.
import addr { Addr }
import ./stopwatch { Stopwatch }

pub type Holdups { boards: Map<Addr, Stopwatch> = Map() }

pub fn Holdups.new() -> Holdups { Holdups {} }

pub fn Holdups.by(self, board: Addr) -> Stopwatch { @boards.get(board) else Stopwatch() }

// From now on, the time counts for just these boards.
pub fn Holdups.set_holders(edit self, holders: Set<Addr>, now: MonotonicTime) {
  claim every board: Addr {
    @by(board).is_running() == holders.has(board)
      and @by(board).total(now) == (old self).by(board).total(now)
  }

  for board in holders { _ = @boards.get_or_insert(board, Stopwatch()) }

  for board, edit stopwatch in @boards { stopwatch.set_running(holders.has(board), now) }
}
