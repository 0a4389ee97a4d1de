// The state of the screen, and what each key does to it.
import extra/tui { Event }
import ./captions
import ./session { Session }

pub data App { session: Session, charts_whole_program: Bool = false, has_quit: Bool = false }

// Letters are the captioner's, so the trainer's keys are ones that captions never have.
pub fn App.handle(edit self, event: Event, clock: Duration) -> Bool {
  match event {
    :key(:char('p'), :ctrl) => @session.toggle_pause(clock)
    :key(:up | :down, _) => @charts_whole_program = not @charts_whole_program
    :key(:char('q'), :ctrl) => @has_quit = true
    else => @session.receive(typed_keys(event) else return false, clock)
  }

  true
}

// The entry to keep in view, which is the last that has been judged.
pub fn App.focus(self) -> Size {
  @session.entries.find_last_where(entry => entry.kind is not :waiting) else 0
}

fn typed_keys(event: Event) -> List<Char>? {
  match event {
    :key(:char(char), :plain) => [char]
    :key(:enter, _) | :key(:char('j'), :ctrl) => ['\n']
    :key(:tab, :plain) => ['\t']
    :key(:backspace, _) | :key(:char('h'), :ctrl) => [captions.backspace]
    :paste(text) => captions.keys_of(text)
    else => none
  }
}
