// The questions of one challenge, and a pupil's answers.
import ./bed { Bed }
import ./evidence { Crater, Question }

// `marks` says which answers were right. A question stays `current` after it's answered, so that
// the pupil can see why.
pub type Quiz {
  pub readonly questions: List<Question>,
  pub readonly marks: List<Bool> = [],
  pub readonly current: Size = 0,
}
  claim @current <= @marks.size <= min(@current + 1, @questions.size)

// The craters are listed oldest first, but the questions go from left to right.
pub fn Quiz.new(bed: Bed, craters: [Crater]) -> Quiz {
  claim every asked in result.questions {
    asked.is_visible_in(bed) and not evidence.is_misleading(bed, asked.older, asked.younger)
  }

  claim every asked in result.questions { asked.follows(craters) }
  claim result.marks.is_empty()

  Quiz {
    questions: evidence.questions(bed, craters)
      .sorted_by(it => it.older.middle + it.younger.middle),
  }
}

// It's none once the quiz is over.
pub fn Quiz.question(self) -> Question? { @questions.get(@current) }

// Whether the current question was answered rightly, if it has been answered.
pub fn Quiz.mark(self) -> Bool? { @marks.get(@current) }

// Only the first answer to a question counts.
pub fn Quiz.answer(edit self, older: Crater) {
  claim @questions == old @questions
  claim if old @question() is some(asked) and old @mark() is none {
    @marks == old @marks + [older == asked.older]
  } else {
    @marks == old @marks
  }

  if @marks.size == @current and @current < @questions.size {
    @marks.push(older == @questions[@current].older)
  }
}

pub fn Quiz.move_on(edit self) {
  claim @questions == old @questions and @marks == old @marks

  @current = @marks.size
}
