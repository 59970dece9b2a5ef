// The board that's showing, and someone's own data for as long as they're looking at a sample.
import json { Json }
import ./board { Board }
import ./calendar { Frequency }
import ./model { Lags }
import ./samples { Sample }
import ./setup { Treatment }
import ./sheet { Column }
import ./stretch { End, Stretch }

// Other files can't write its fields, so `choose`, `move_card` and `replace_own` are the only ways
// to change it.
pub type Desk { pub readonly board: Board, set_aside: Board? = none }
  claim if @set_aside is some(own) { own.sample is none }

pub Desk is Json

// What a control asks for. It holds no board, since a tab's own copy may be out of date.
pub type Choice =
  | sample(Sample)
  | own_data
  | history(seed: Int)
  | shock(series: Int)
  | lags(Lags)
  | stretch_end(End, row: Int)
  | stretch(Stretch?)
  | frequency(Frequency)
  | treatment(column: Int, treatment: Treatment)

// The desk of a first visit.
pub fn Desk.new() -> Desk {
  Desk { board: Board.invented(:monetary, Sample.monetary.seed) }
}

// The board that has someone's own data, whether or not it's showing.
pub fn Desk.own_board(self) -> Board? {
  claim if @board.sample is none { identical(result, some(@board)) }
  claim if @board.sample is not none { identical(result, @set_aside) }

  if @board.sample is none { copy @board } else { copy @set_aside }
}

// The names and numbers of someone's own series.
pub fn Desk.own_columns(self) -> List<Column>? { (try @own_board()).setup.sheet.columns }

// Another tab may have taken a series or a row away since it was chosen, and then nothing changes.
pub fn Desk.choose(edit self, choice: Choice) {
  // No choice loses or alters the series that were pasted.
  claim identical(@own_columns(), (old self).own_columns())

  // Going to a sample and back keeps their order and their settings too.
  claim if choice is :sample(_) | :own_data or (old @board).sample is not none {
    identical(@own_board(), (old self).own_board())
  }

  match choice {
    :sample(sample) => {
      self = Desk { board: Board.invented(sample, sample.seed), set_aside: @own_board() }
    }
    :own_data => if @own_board() is some(own) { self = Desk { board: own } }
    :history(seed) => @board = @board.reinvented(seed)
    :shock(series) => if 0 <= series < @board.ranking.order.size {
      @board = @board.with_shock(series)
    }
    :lags(lags) => @board = @board.with_lags(lags)
    :stretch_end(end, row) => if 0 <= row < @board.setup.sheet.labels.size {
      @board = @board.with_stretch(stretch.with_end(@board.setup.stretch, end, row))
    }
    :stretch(chosen) => if chosen is not some(skipped)
        or skipped.last < @board.setup.sheet.labels.size {
      @board = @board.with_stretch(chosen)
    }
    :frequency(frequency) => @board = @board.with_frequency(frequency)
    :treatment(column, treatment) => if 0 <= column < @board.setup.treatments.size {
      @board = @board.with_treatment(column, treatment)
    }
  }
}

// Shows a board of someone's own series, and returns the one that it takes the place of.
pub fn Desk.replace_own(edit self, board: Board) -> Board? {
  require board.sample is none
  claim identical(@board, board) and identical(result, (old self).own_board())

  replaced = @own_board()
  self = Desk { board }
  replaced
}

// Puts back the board that a paste replaced, unless other series have been pasted since.
pub fn Desk.undo_paste(edit self, pasted: List<Column>, replaced: Board) -> Bool {
  require replaced.sample is none
  claim result == ((old self).own_columns() == pasted)
  claim if result { identical(@board, replaced) } else { identical(self, old self) }

  if @own_columns() != pasted { return false }
  _ = @replace_own(replaced)
  true
}

// Another tab may have taken cards away since these places were seen, and then nothing moves.
pub fn Desk.move_card(edit self, from: Int, to: Int) {
  spec ranking = old @board.ranking
  claim is_only_reranked(old self, self)
  claim if 0 <= from < ranking.order.size and 0 <= to < ranking.order.size {
    identical(@board.ranking, ranking.moved(from, to))
  } else {
    identical(self, old self)
  }

  count = @board.ranking.order.size
  if 0 <= from < count and 0 <= to < count { @board = @board.with_card_moved(from, to) }
}

spec fn is_only_reranked(before: Desk, after: Desk) -> Bool {
  identical(after, Desk { ..before, board: after.board })
    and identical(after.board.sample, before.board.sample)
    and identical(after.board.setup, before.board.setup)
    and after.board.shock == before.board.shock
}
