// The state of the screen, and what each key does to it.
import extra/tui { Event }
import ./captions
import ./differences { Difference }
import ./feed { Feed }
import ./grades
import ./session { Session }

// How many differences Page Up and Page Down move by.
const page = 10

const none_chosen = "Choose a difference with ← first."
const none_ungraded = "Nothing is ungraded."
const not_started = "Not started, since the caption file can't be read. Press Ctrl-P when it can."
const rewritten = "The caption file got shorter or was rewritten. Following it from its new end."
const not_paused = "To finish the session, pause first."
const already_finished = "The session is finished."

pub data App {
  session: Session,
  passage_count: Size,  // how many of the worst to list
  // With no feed, captions are typed at this screen.
  feed: Feed? = none,
  // This is as it was when it was chosen, and `selection` finds what has become of it.
  chosen: Difference? = none,
  charts_whole_program: Bool = false,
  notice: Text = "",
  has_quit: Bool = false,
}

// Letters are the captioner's, so the trainer's keys are ones that captions never have.
pub fn App.handle(edit self, event: Event, clock: Duration) -> Bool {
  match event {
    :key(:char('p' | 'x'), :ctrl) if @session.is_finished() => @notice = already_finished
    :key(:char('p'), :ctrl) => @toggle_pause(clock)
    :key(:char('x'), :ctrl) => @finish()
    :key(:char('e'), :ctrl) => @toggle_excuse()
    :key(:char('g'), :ctrl) => @cycle_grade()
    :key(:char('n'), :ctrl) => @choose_next_ungraded()
    :key(:char('q'), :ctrl) => @has_quit = true
    :key(:left, _) => @move_selection(-1)
    :key(:right, _) => @move_selection(1)
    :key(:page_up, _) => @move_selection(-page)
    :key(:page_down, _) => @move_selection(page)
    :key(:home, _) => @chosen = @session.differences.first()
    :key(:escape | :end, _) => @chosen = none
    :key(:up | :down, _) => @charts_whole_program = not @charts_whole_program
    _ if @feed is not none => return false
    else => @session.receive(typed_keys(event) else return false, clock)
  }

  true
}

// Does nothing unless a file is followed.
pub fn App.read_feed(edit self, clock: Duration) {
  claim if old @session.stopwatch.phase is :finished { identical(self, old self) }

  // What's claimed of Feed.update holds of the session on the screen.
  claim every Feed.update(_, updated, _) returned _ { identical(@session, updated) }
  claim never uses Feed.read except [Feed.update]

  edit source = @feed else return
  if source.update(edit @session, clock) { @notice = rewritten }
}

pub fn App.selection(self) -> Difference? { @session.differences[try @selected_index()] }

// The entry to keep in view, which is the selected one or else the last that has been judged.
pub fn App.focus(self) -> Size {
  if @selection() is some(selected) { return selected.start }
  @session.entries.find_last_where(entry => entry.kind is not :waiting) else 0
}

// The time to keep in the chart.
pub fn App.focus_time(self) -> Duration {
  selected = @selection() else return @session.stopwatch.time
  @session.time_of(@session.entries[selected.start])
}

fn App.selected_index(self) -> Size? {
  chosen = try @chosen
  @session.differences.find_where(difference => difference.shares_words(chosen))
}

// Having nothing selected is the place after the last difference.
fn App.move_selection(edit self, steps: Int) {
  from = @selected_index() else @session.differences.size
  @chosen = @session.differences.get(max(from + steps, 0))
}

fn App.choose_next_ungraded(edit self) {
  differences = @session.differences
  next = differences[(@selected_index() else -1) + 1..].first_where(each => each.grade is :ungraded)
    else differences.first_where(each => each.grade is :ungraded)
  if next is none {
    @notice = none_ungraded
    return
  }

  @chosen = next
  if @notice == none_ungraded { @notice.clear() }
}

fn App.toggle_pause(edit self, clock: Duration) {
  if feed.may_hide_warm_up(@session) {
    @notice = not_started
    return
  }

  if @notice == not_started or @notice == not_paused { @notice.clear() }
  @session.toggle_pause(clock)
  if @session.stopwatch.phase is :running { @chosen = none }
}

fn App.finish(edit self) {
  if @session.stopwatch.phase is :paused { @session.finish() } else { @notice = not_paused }
}

fn App.toggle_excuse(edit self) {
  if @selection() is some(selected) {
    @session.toggle_excuse(selected)
  } else {
    @notice = none_chosen
  }
}

fn App.cycle_grade(edit self) {
  if @selection() is some(selected) {
    @session.set_grade(selected, grades.next(selected.grade))
  } else {
    @notice = none_chosen
  }
}

fn typed_keys(event: Event) -> List<Char>? {
  match event {
    :key(:char(char), :plain) => [char]
    :key(:enter, _) | :key(:char('j'), :ctrl) => ['\n']
    :key(:tab, :plain) => ['\t']
    :key(:backspace, _) | :key(:char('h'), :ctrl) => [captions.backspace]
    :paste(text) => captions.keys_of(text)
    else => none
  }
}
