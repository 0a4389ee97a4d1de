// What the trainer can make of an error.

pub type Grade = ungraded | excused
