// The questions of one challenge, and a pupil's answers.
import ./bed { Bed }
import ./evidence { Crater, Pair }

// The questions about `pairs` come first, and then one that asks for the `oldest`, if they settle
// it. `marks` says which answers were right. A question stays `current` after it's answered, so
// that the pupil can see why.
pub type Quiz {
  pub readonly pairs: List<Pair>,
  pub readonly oldest: Crater?,
  pub readonly marks: List<Bool> = [],
  pub readonly current: Size = 0,
}
  claim @current <= @marks.size <= min(@current + 1, @size())

// The craters are listed oldest first, but the pairs go from left to right.
pub fn Quiz.new(bed: Bed, craters: [Crater]) -> Quiz {
  claim every asked in result.pairs {
    asked.is_visible_in(bed) and not evidence.is_misleading(bed, asked.older, asked.younger)
  }

  claim every asked in result.pairs { asked.follows(craters) }
  claim result.oldest == evidence.settled_oldest(result.pairs, craters)
  claim result.marks.is_empty()

  pairs = evidence.fair_pairs(bed, craters).sorted_by(it => it.older.middle + it.younger.middle)
  Quiz { oldest: evidence.settled_oldest(pairs, craters), pairs }
}

// How many marks there are to earn.
pub fn Quiz.size(self) -> Int {
  @pairs.size + if @oldest is none { 0 } else { 1 }
}

// The pair that's being asked about, until the pairs are over.
pub fn Quiz.pair(self) -> Pair? { @pairs.get(@current) }

pub fn Quiz.asks_for_oldest(self) -> Bool { @oldest is not none and @current == @pairs.size }

pub fn Quiz.is_over(self) -> Bool {
  claim result == (@pair() is none and not @asks_for_oldest())
  claim if result {
    @marks.size == @pairs.size + if @oldest is none { 0 } else { 1 }
  }

  @current == @size()
}

// Whether the current question was answered rightly, if it has been answered.
pub fn Quiz.mark(self) -> Bool? { @marks.get(@current) }

// Only the first answer to a question counts.
pub fn Quiz.answer(edit self, older: Crater) {
  claim @pairs == old @pairs and @oldest == old @oldest
  claim if old @pair() is some(asked) and old @mark() is none {
    @marks == old @marks + [older == asked.older]
  } else if old (@asks_for_oldest() and @mark() is none) {
    @marks == old @marks + [older == @oldest]
  } else {
    @marks == old @marks
  }

  if @is_over() or @mark() is not none { return }
  @marks.push(if @pair() is some(asked) { older == asked.older } else { older == @oldest })
}

pub fn Quiz.move_on(edit self) {
  claim @pairs == old @pairs and @oldest == old @oldest and @marks == old @marks

  @current = @marks.size
}
