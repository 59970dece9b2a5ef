// What the page knows. The views read it, and change it only through the functions here.
import ./rules/board { Board }
import ./rules/samples { Sample }

pub var board = Board.invented(:monetary, Sample.monetary.seed)

pub live setup = @board.setup
pub live names = @setup.names()
pub live frequency = @setup.sheet.frequency
pub live outcome = @setup.fit()
pub live ranking = @board.ranking
pub live shock = @board.shock

pub fn choose_sample(sample: Sample) { @board = Board.invented(sample, sample.seed) }

pub fn choose_shock(series: Int) { @board = @board.with_shock(series) }
