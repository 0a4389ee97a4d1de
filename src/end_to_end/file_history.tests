// Compares reports with a plain model, through any writes, deletions and denials of a followed
// file.
import ../main { Run, run_meter }
import ../stopwatch { Phase }
import ../testing/keys { ctrl_p, ctrl_q, ctrl_s, ctrl_x }
import ../testing/reports { unread_warning }
import ../testing/scripts { greeting }

with main

// Ctrl-P, Ctrl-X, or a change to the caption file. `block` denies access to it, or allows it again.
type Incident = pause | finish | write | delete | block

// What the trainer and the caption file have been through, and what should come of it.
type History {
  phase: Phase = :ready,
  file: Text? = none,
  is_blocked: Bool = false,
  known: Text = "",        // what the file held when it could last be read
  was_gone: Bool = false,  // since then
  is_rewritten: Bool = false,
  captions: Text = "",
}

fn History.apply(edit self, incident: Incident) {
  if @phase is :finished { return }
  match incident {
    :pause if @phase is :running => @phase = :paused
    :pause => if @phase is :paused or not @is_blocked { @phase = :running }
    :finish => if @phase is :paused { @phase = :finished }
    :write => @file = (@file else "") + "Good "
    :delete => @file = none
    :block => @is_blocked = not @is_blocked
  }

  if not @is_blocked { @look_at_file() }
}

fn History.look_at_file(edit self) {
  if @phase is :ready {
    @known = @file else ""
  } else if @file is some(text) {
    match text.strip_prefix(@known) {
      some(added) if not @was_gone or @known.is_empty() => @captions.add(added)
      else => @is_rewritten = true
    }

    (@known, @was_gone) = (text, false)
  } else {
    @was_gone = true
  }
}

fn History.is_unread(self) -> Bool { @phase is not :ready and (@file is none or @is_blocked) }

// After each incident a report is saved, which reads the file. Any score is enough to pass.
fn run_through(incidents: [Incident]) -> Run {
  run_meter("news.txt --follow live.txt --allowed 2s --pass 0", greeting, meter => {
    var is_blocked = false
    for at, incident in incidents {
      time = 30ms * at
      match incident {
        :pause => meter.press(time, ctrl_p)
        :finish => meter.press(time, ctrl_x)
        :write => meter.change_file(time + 10ms, :add("Good "))
        :delete => meter.change_file(time + 10ms, :delete)
        :block => {
          is_blocked = not is_blocked
          meter.change_file(
            time + 10ms,
            if is_blocked { :block(:denied) } else { :unblock(:denied) },
          )
        }
      }

      meter.press(time + 20ms, ctrl_s)
    }

    meter.press(30ms * incidents.size, ctrl_q)
  })
}

test "there's a warning and no verdict just while the caption file is unread, or was at the finish" (
  incidents: [Incident; 10],
) {
  var history = History {}
  run = run_through(incidents)
  for at, incident in incidents {
    history.apply(incident)
    saved = run.reports[at]
    expect (saved.warnings.last() == unread_warning) == history.is_unread()
    expect saved.accuracy.contains("no words")
      or saved.outcome().contains(if saved.warnings.is_empty() { "pass" } else { "undecided" })
  }

  expect (run.summary?.warnings else []).has(unread_warning) == history.is_unread()
}

fn expect_captions_through(incidents: [Incident]) {
  var history = History {}
  run = run_through(incidents)
  for at, incident in incidents {
    history.apply(incident)
    expect run.reports[at].captions == history.captions
    expect run.reports[at].text.contains("was cut or rewritten") == history.is_rewritten
  }
}

test "a report has just the session's captions, and warns of a rewrite just if some were skipped" (
  incidents: [Incident; 10],
) {
  expect_captions_through(incidents)
}

test "captions and rewrite warnings are right for every order of a start and four file changes" {
  var incidents = List.filled_by(4, _ => each(Incident.write, :delete, :block))
  incidents.insert(each(0..4), :pause)
  expect_captions_through(incidents + [:write])
}
