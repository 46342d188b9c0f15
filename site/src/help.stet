// The keyboard's shortcuts, and the page that explains everything.
import widgets/dialog
import widgets/shortcuts { Command }
import ./attention
import ./hours
import ./letter

type Action = add_minutes(Int) | add_days(Int) | pass_hours | open_letter | open_help

const commands: List<Command<Action>> = [
  Command { id: :add_minutes(-4), label: "Four minutes earlier", keys: "j" },
  Command { id: :add_minutes(4), label: "Four minutes later", keys: "l" },
  Command { id: :add_days(-1), label: "The day before", keys: "k" },
  Command { id: :add_days(1), label: "The day after", keys: "i" },
  Command { id: :pass_hours, label: "Let the hours pass, or stop them", keys: "p" },
  Command { id: :open_letter, label: "Read the builder’s letter", keys: "b" },
  Command { id: :open_help, label: "Show this page", keys: "?" },
]

var listener = shortcuts.Listener()

pub fn open() { attention.hold_up(:guide) }

pub fn press(event: KeyEvent) {
  match @listener.press(event, commands) else return {
    :add_minutes(count) => hours.set_minute(hours.time.minute + count)
    :add_days(count) => hours.set_day(hours.time.day + count)
    :pass_hours => if not event.repeat { hours.toggle_passing() }
    :open_letter => letter.open()
    :open_help => open()
  }
}

pub view Help() {
  if attention.reading != some(:guide) { return }
  <dialog.Dialog class="help" aria-label="A visitor’s guide" on.close={attention.put_down()}>
    <h2 tabindex="-1" autofocus>"A visitor’s guide"</h2>
    <p>
      "The builder hid a letter behind seven stones. Each opens when a figure from his windows "
      "rests on it, while you stand near and watch."
    </p>
    <p>
      "The first two verses name their stones. For the rest, follow the light: turn the dials "
      "within their pink marks, which show the days and hours that the verse allows, until the "
      "figure rests on a marked stone. The caption says if the day, the hour or the setting (the "
      "floor, the steps, a pillar or a wall) is wrong. Only one stone fits the whole verse, and "
      "some are only decoys."
    </p>
    <p>"The sun is at its height from 11:30 to 12:30. It climbs before, and sinks after."</p>
    <p>
      "Drag the chapel to look round, and click where you want to go. Or walk with W, A, S and D, "
      "turn with the arrows, and look up and down with R and F."
    </p>
    <p>
      "Drag a dial by its rim. The green band shows when the ivy is in leaf, and the gold band "
      "when the sun is up. The studs are feasts and bells, and every riddle is set for a feast."
    </p>
    <p>
      "Let the hours pass, and they linger as the figure that you’re seeking nears its stone. "
      "Until you’ve been told which stone that is, they linger at every marked one."
    </p>
    <shortcuts.Sheet commands={commands}/>
    <button class="primary" on.click={attention.put_down()}>"Back to the chapel"</button>
  </dialog.Dialog>
}
