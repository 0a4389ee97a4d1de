import ./testing/sessions { Turn, play, under_way }

test "a difference costs its weight for each passage that it has a spoken word in, or else once" (
  turns: [Turn; 25],
) {
  var session = under_way()
  for turn in turns {
    play(edit session, turn)
    for difference in session.differences {
      own = session.entries[difference.start..difference.end]
      spoken_in = session.passages.count(
        passage => session.entries[passage.start..passage.end].any(
          entry => entry.kind is not :added and own.has(entry)
        )
      )

      (least, most) = match difference.grade {
        :ungraded => (0, 100)
        :minor => (25, 25)
        :standard => (50, 50)
        :serious => (100, 100)
        :excused => (0, 0)
      }

      expect difference.least_cost().units == least * max(spoken_in, 1)
      expect difference.most_cost().units == most * max(spoken_in, 1)
    }
  }
}
