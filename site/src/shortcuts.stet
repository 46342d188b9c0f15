// The keyboard's shortcuts, which go by letter.
import widgets/shortcuts { Command }
import ./guide
import ./hours
import ./letter

type Action = add_minutes(Int) | add_days(Int) | pass_hours | open_letter | open_guide

const commands: List<Command<Action>> = [
  Command { id: :add_minutes(-4), label: "Four minutes earlier", keys: "j" },
  Command { id: :add_minutes(4), label: "Four minutes later", keys: "l" },
  Command { id: :add_days(-1), label: "The day before", keys: "k" },
  Command { id: :add_days(1), label: "The day after", keys: "i" },
  Command { id: :pass_hours, label: "Let the hours pass, or stop them", keys: "p" },
  Command { id: :open_letter, label: "Read the builder’s letter", keys: "b" },
  Command { id: :open_guide, label: "Show this page", keys: "?" },
]

var listener = shortcuts.Listener()

pub fn run(event: KeyEvent) {
  match @listener.press(event, commands) else return {
    :add_minutes(count) => hours.set_minute(hours.time.minute + count)
    :add_days(count) => hours.set_day(hours.time.day + count)
    :pass_hours => if not event.repeat { hours.toggle_passing() }
    :open_letter => letter.open()
    :open_guide => guide.open()
  }
}

pub view Shortcuts() { <shortcuts.Sheet commands={commands}/> }
