// What the trainer can make of an error.

pub table Grade | is_graded: Bool {
  ungraded      | false
  minor         | true
  standard      | true
  serious       | true
  excused       | false
}

// Where Ctrl-G goes from each.
pub table next(grade: Grade) -> Grade {
  :ungraded or :excused => :minor
  :minor                => :standard
  :standard             => :serious
  :serious              => :ungraded
}
