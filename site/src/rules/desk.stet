// The board that's showing, and someone's own data for as long as they're looking at a sample.
import json { Json }
import ./board { Board }

pub data Desk { board: Board, set_aside: Board? = none }
pub Desk is Json

// The board that has someone's own data, whether or not it's showing.
pub fn Desk.own_board(self) -> Board? {
  if @board.sample is none { @board } else { @set_aside }
}

pub fn Desk.show(edit self, board: Board) {
  claim identical(@board, board)

  // Looking at a sample never loses what was pasted.
  claim if board.sample is not none { identical(@own_board(), (old self).own_board()) }

  @set_aside = if board.sample is none { none } else { @own_board() }
  @board = board
}
