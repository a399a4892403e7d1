// Helpers that test exactly whether a draw is fair, by giving it every series of answers in turn.

import randomtrees { Source }

// Its answers count up like an odometer, from one draw to the next.
pub data EverySeries { answers: List<Int> = [], bounds: List<Int> = [], asked: Int = 0 }

pub EverySeries is Source {
  fn below(edit self, bound: Int) -> Int {
    if @asked == @bounds.size {
      @answers.push(0)
      @bounds.push(bound)
    }

    // If the bounds depended on earlier answers, some series would be likelier than others.
    if @bounds[@asked] != bound { panic("two draws asked for different bounds") }
    @asked += 1
    @answers[@asked - 1]
  }
}

// Returns false once every series has been given.
fn EverySeries.advance(edit self) -> Bool {
  @asked = 0
  for at in reverse 0..@answers.size {
    @answers[at] = (@answers[at] + 1) % @bounds[at]
    if @answers[at] > 0 { return true }
  }

  false
}

// Expects that `draw` gives just these outcomes, each from the same number of series, and that it
// always asks for the same number of answers, which a draw that retried wouldn't.
pub fn expect_fair<T: Key + Copy + Owned>(outcomes: [T], draw: fn(edit EverySeries) -> T) {
  var series = EverySeries {}, tally = Map<T, Int>()
  tally.increment(draw(edit series))
  questions = series.asked
  while series.advance() {
    tally.increment(draw(edit series))
    expect series.asked == questions
  }

  expect Set.of(tally.keys()) == Set.of(outcomes)
  expect tally.values().min() == tally.values().max()
}
