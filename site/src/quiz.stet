// The questions of one challenge, and a pupil's answers.
import ./evidence { Crater, Pair }
import ./findings { Findings }

// The pairs come first, and then a question that asks for the oldest, if they settle it. `marks`
// says which answers were right. A question stays `current` after it's answered, so that the pupil
// can see why.
pub type Quiz {
  pub readonly findings: Findings,
  pub readonly marks: List<Bool> = [],
  pub readonly current: Size = 0,
}
  claim @current <= @marks.size <= min(@current + 1, @size())

pub fn Quiz.new(take findings: Findings) -> Quiz {
  claim result.findings == findings and result.marks.is_empty()

  Quiz { findings }
}

// How many marks there are to earn.
pub fn Quiz.size(self) -> Int {
  @findings.pairs.size + if @findings.oldest is none { 0 } else { 1 }
}

// The pair that's being asked about, until the pairs are over.
pub fn Quiz.pair(self) -> Pair? { @findings.pairs.get(@current) }

pub fn Quiz.asks_for_oldest(self) -> Bool {
  @findings.oldest is not none and @current == @findings.pairs.size
}

pub fn Quiz.is_over(self) -> Bool {
  claim result == (@pair() is none and not @asks_for_oldest())
  claim if result {
    @marks.size == @findings.pairs.size + if @findings.oldest is none { 0 } else { 1 }
  }

  @current == @size()
}

// Whether the current question was answered rightly, if it has been answered.
pub fn Quiz.mark(self) -> Bool? { @marks.get(@current) }

// Only the first answer to a question counts.
pub fn Quiz.answer(edit self, older: Crater) {
  claim @findings == old @findings
  claim if old @pair() is some(asked) and old @mark() is none {
    @marks == old @marks + [older == asked.older]
  } else if old (@asks_for_oldest() and @mark() is none) {
    @marks == old @marks + [older == @findings.oldest]
  } else {
    @marks == old @marks
  }

  if @is_over() or @mark() is not none { return }
  @marks.push(if @pair() is some(asked) { older == asked.older } else { older == @findings.oldest })
}

pub fn Quiz.move_on(edit self) {
  claim @findings == old @findings and @marks == old @marks

  @current = @marks.size
}
