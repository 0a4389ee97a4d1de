import ./helpers { started, type_at, with_distinct_totals }

test "a report has the totals, the worst passages, the differences and the captions" {
  var session = started("Good evening to you. A very big storm came. It was well-known here.")
  type_at(edit session, 5s, "Good evening you. ")
  type_at(edit session, 13s, "A huge strom<<<<<storm came.\n")
  type_at(edit session, 16s, "It was, um, well-known")
  session.toggle_excuse(session.differences[1])
  expect full(session, 2) == """
    Played 0:13 of 0:13, with 4.0s of delay allowed.
    Words: 10 matched (4 late), 1 missing, 0 changed, 1 added, 2 excused, 1 not yet due.
    Delay: 4.4s mean, 8.0s worst.

    Furthest behind
    1. At 0:05, 8.0s behind
       Said:      A very big storm came.
       Captioned: A huge storm came.
    2. At 0:10, 6.0s behind
       Said:      It was well-known here.
       Captioned: It was, um, well-known

    Differences
    0:03 missing: to
    0:06 changed: very big -> huge (excused)
    0:11 added: um,

    Final captions
    Good evening you. A huge storm came.
    It was, um, well-known

    """
}

test "a wrong amount is a difference, and is quoted with its signs" {
  var session = started("Lows of -5 tonight, $50 fines, .5 inches and 9% more.")
  type_at(edit session, 10s, "Lows of 5 tonight, £50 fines, 5 inches and 9 more. ")
  expect session.differences.map(difference => describe(session, difference)) == [
    "0:03 changed: -5 -> 5\n",
    "0:05 changed: $50 -> £50\n",
    "0:07 changed: .5 -> 5\n",
    "0:10 changed: 9% -> 9\n",
  ]
}

test "each total is under its own name" {
  expect summary(with_distinct_totals(), 0).lines()[1]
    == "Words: 7 matched (1 late), 3 missing, 2 changed, 4 added, 5 excused, 0 not yet due."
}

test "a report of nothing says so" {
  text = full(started("a"), 5)
  expect text.contains("Furthest behind\nNone.") and text.contains("Differences\nNone.")
}

test "a script can't put control characters in a report" {
  var session = started("a\x1b[2Jb c")
  type_at(edit session, 3s, "c")
  expect not full(session, 5).contains("\x1b")
}
