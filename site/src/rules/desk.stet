// The board that's showing, and someone's own data for as long as they're looking at a sample.
import json { Json }
import ./board { Board }
import ./samples { Sample }

// Other files can't write its fields, so `show` and `move_card` are the only ways to change it.
pub type Desk { pub readonly board: Board, set_aside: Board? = none }
pub Desk is Json

// The desk of a first visit.
pub fn Desk.new() -> Desk {
  Desk { board: Board.invented(:monetary, Sample.monetary.seed) }
}

// The board that has someone's own data, whether or not it's showing.
pub fn Desk.own_board(self) -> Board? {
  claim if @board.sample is none { identical(result, some(@board)) }
  claim if @board.sample is not none { identical(result, @set_aside) }

  if @board.sample is none { @board } else { @set_aside }
}

pub fn Desk.show(edit self, board: Board) {
  claim identical(@board, board)

  // Looking at a sample never loses what was pasted.
  claim if board.sample is not none { identical(@own_board(), (old self).own_board()) }

  @set_aside = if board.sample is none { none } else { @own_board() }
  @board = board
}

// Another tab may have taken cards away since these places were seen, and then nothing moves.
pub fn Desk.move_card(edit self, from: Int, to: Int) {
  spec ranking = old @board.ranking
  claim is_only_reranked(old self, self)
  claim if 0 <= from < ranking.order.size and 0 <= to < ranking.order.size {
    identical(@board.ranking, ranking.moved(from, to))
  } else {
    identical(self, old self)
  }

  count = @board.ranking.order.size
  if 0 <= from < count and 0 <= to < count { @board = @board.with_card_moved(from, to) }
}

spec fn is_only_reranked(before: Desk, after: Desk) -> Bool {
  identical(after, Desk { ..before, board: after.board })
    and identical(after.board.sample, before.board.sample)
    and identical(after.board.setup, before.board.setup)
    and after.board.shock == before.board.shock
}
