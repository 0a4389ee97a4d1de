// What the trainer can make of an error.

// A cost of 1 takes one word off the score.
pub type Cost = Decimal(2)

// An error weighs from `least` to `most`, which only differ until it has been graded or excused.
pub table Grade | is_graded: Bool | least: Cost | most: Cost {
  ungraded      | false           | 0           | 1
  minor         | true            | 0.25        | 0.25
  standard      | true            | 0.5         | 0.5
  serious       | true            | 1           | 1
  excused       | false           | 0           | 0
}

// Where Ctrl-G goes from each.
pub table next(grade: Grade) -> Grade {
  :ungraded or :excused => :minor
  :minor                => :standard
  :standard             => :serious
  :serious              => :ungraded
}
