import ./testing/sessions { started, type_at }

fn drawn(session: Session, size: (Int, Int), focus: Duration?) -> List<Text> {
  var frame = Frame.new(size)
  draw(edit frame, session, focus)
  frame.text().lines().map(line => copy line.trim_end())
}

// A word a second, of which those from 1 to 5 are captioned, and then 100 and 101.
fn long_session() -> Session {
  var session = started(List.filled_by(120, at => "w{at + 1}").join(" "))
  type_at(edit session, 2s, "w1 ")
  type_at(edit session, 6s, "w2 oops ")
  type_at(edit session, 12s, "w4 w5 ")
  type_at(edit session, 102s, "w100 w101 ")
  session.tick(103s)
  session
}

test "bars stand over the time of the speech, with lost words marked below" {
  expect drawn(long_session(), (13, 6), 0s) == [
    " 8.0s     █▄",
    "          ██",
    " 4.0s ┄┄█┄██┄",
    "       ▄█ ██",
    " lost    ~  ×",
    "      ╵0:00",
  ]
}

test "the chart keeps up with the present" {
  expect drawn(long_session(), (16, 4), 103s) == [
    " 8.0s",
    " 4.0s ┄┄┄┄┄┄▄▂┄┄",
    " lost ×××××",
  ]
}

test "the whole program fits, and a column shows the worst of its words" {
  expect drawn(long_session(), (16, 4), none) == [
    " 8.0s █",
    " 4.0s █┄┄┄┄┄┄▄┄┄",
    " lost ××××××××",
    "      ╵0:00",
  ]
}

test "an excused word isn't marked as lost" {
  var session = long_session()
  session.toggle_excuse(session.differences[0])
  expect drawn(session, (13, 6), 0s)[4] == " lost       ×"
}
