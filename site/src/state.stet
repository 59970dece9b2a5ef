// What the page knows. The views read it, and change it only through the functions here.
import storage
import extra/sortable
import widgets/toasts
import ./display/figures
import ./display/phrasing { Phrasing }
import ./rules/board { Board }
import ./rules/calendar { Frequency }
import ./rules/conclusions { Findings }
import ./rules/desk { Choice, Desk }
import ./rules/level { Level }
import ./rules/model { Lags }
import ./rules/samples { Sample }
import ./rules/sampling { Sampling }
import ./rules/setup { Treatment }
import ./rules/sheet { Sheet }
import ./rules/stretch { End, Stretch }

live saved = storage.slot("desk", Desk())
live desk = @saved.value

// The level is saved apart from the desk, so nothing that replaces a board can take it along.
live saved_level = storage.slot("level", Level.ninety)
pub live level = @saved_level.value

pub live board = @desk.board
pub live has_own_data = @desk.own_board() is not none

// The fit reads only the setup, so moving a card doesn't even run it again.
pub live setup = @board.setup
pub live names = @setup.names()
pub live frequency = @setup.sheet.frequency
pub live stretch = @setup.stretch
pub live outcome = @setup.fit()

pub live sampling: Sampling? = if @outcome is :ready(model) {
  Sampling(model, @frequency)
} else {
  none
}

pub live cards = sortable.board(
  [@board.ranking.order],
  series => series,
  series => @names[series],
  on.move: move_card(value.from.index, value.to.index),
)

// While a card is held, the page shows what dropping it there would do.
pub live ranking = if @cards.planned is some(move) {
  @board.ranking.moved(move.from.index, move.to.index)
} else {
  @board.ranking
}

// A swap is offered for the order that's showing, which isn't the board's while a card is held.
pub live can_swap = @ranking == @board.ranking

pub live shock = @board.shock

// The findings for each series' shock. There are none if the data was refused.
pub live findings: List<Findings> = match @sampling {
  some(sampling) => List.filled_by(sampling.model.size(), shock => {
    conclusions.findings(sampling, @ranking, shock)
  })
  none => []
}

// The decimal places of each series' responses. There are none if the data was refused.
pub live places: List<Int> = match @outcome {
  :ready(model) =>
    List.filled_by(model.size(), series => figures.places_for(model.typical_surprise(series)))
  :refused(_) => []
}

pub live phrasing = Phrasing { ranking: @ranking, names: @names, level: @level, places: @places }

// Only the two swaps that move the shocked series can change its shock.
pub live shock_place = @ranking.place_of(@shock)
pub live slower_seam: Int? = if @shock_place > 0 { @shock_place - 1 } else { none }
pub live faster_seam: Int? = if @shock_place < @names.size - 1 { @shock_place } else { none }

// Whether the ranking stops this series from reacting to that shock at once.
pub fn has_to_wait(series: Int, shock: Int) -> Bool { @ranking.is_slower(series, shock) }

fn choose(choice: Choice) { @saved.change(it => it.choose(choice)) }

// Only one set of someone's own data is kept, so they're offered the last one back.
pub action use_sheet(sheet: Sheet) {
  restart if running

  replaced = @saved.change(it => it.replace_own(Board.pasted(sheet))) else return
  if not await toasts.show_with_button("Your earlier series were replaced.", "Undo") { return }
  if not @saved.change(it => it.undo_paste(sheet.columns, replaced)) {
    toasts.show("Nothing was undone, since another tab has pasted newer series.", kind: :warning)
  }
}

pub fn show_own_data() { choose(:own_data) }

pub fn choose_sample(sample: Sample) { choose(:sample(sample)) }

pub fn invent_again() { choose(:history(Random.below(1_000_000_000))) }

pub fn choose_shock(series: Int) { choose(:shock(series)) }

fn move_card(from: Int, to: Int) {
  // Short of replacing the desk, that leaves `Desk.move_card`, which changes only the ranking.
  claim never uses Desk.choose
  claim never uses Desk.replace_own

  @saved.change(it => it.move_card(from, to))
}

pub fn swap(seam: Int) { move_card(seam, seam + 1) }

pub fn set_level(level: Level) {
  claim never uses Desk.choose
  claim never uses Desk.move_card
  claim never uses Desk.replace_own

  @saved_level.set(level)
}

pub fn set_lags(lags: Lags) { choose(:lags(lags)) }

pub fn set_stretch_end(end: End, row: Int) { choose(:stretch_end(end, row)) }

pub fn set_stretch(chosen: Stretch?) { choose(:stretch(chosen)) }

// This tab may not have heard of another's change.
pub fn newest_stretch() -> Stretch? {
  @saved.read_again()
  @stretch
}

pub fn set_frequency(frequency: Frequency) { choose(:frequency(frequency)) }

pub fn treat(column: Int, treatment: Treatment) { choose(:treatment(column, treatment)) }

pub fn leave_out(series: Int) { treat(@setup.used()[series], :left_out) }
