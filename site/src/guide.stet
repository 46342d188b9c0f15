// The visitor's guide, which explains how to play.
import widgets/dialog
import ./attention
import ./shortcuts { Shortcuts }

pub fn open() { attention.hold_up(:guide) }

pub view Guide() {
  if attention.reading != some(:guide) { return }
  <dialog.Dialog class="guide" aria-label="A visitor’s guide" on.close={attention.put_down()}>
    <h2 tabindex="-1" autofocus>"A visitor’s guide"</h2>
    <p>
      "The builder hid a letter behind seven stones. Each opens when a figure from his windows "
      "rests on it, while you stand near and watch."
    </p>
    <p>
      "The first two verses name their stones. For the rest, follow the light: turn the dials "
      "within their pink marks, which show the days and hours that the verse allows, until the "
      "figure rests on a marked stone. The caption says if the day, the hour or the setting (the "
      "floor, the steps, a pillar or a wall) is wrong. Only one stone fits the whole verse, and "
      "some are only decoys."
    </p>
    <p>"The sun is at its height from 11:30 to 12:30. It climbs before, and sinks after."</p>
    <p>
      "Drag the chapel to look round, and click where you want to go. Or walk with W, A, S and D, "
      "turn with the arrows, and look up and down with R and F."
    </p>
    <p>
      "Drag a dial by its rim. The green band shows when the ivy is in leaf, and the gold band "
      "when the sun is up. The studs are feasts and bells, and every riddle is set for a feast."
    </p>
    <p>
      "Let the hours pass, and they linger as the figure that you’re seeking nears its stone. "
      "Until you’ve been told which stone that is, they linger at every marked one."
    </p>
    <Shortcuts/>
    <button class="primary" on.click={attention.put_down()}>"Back to the chapel"</button>
  </dialog.Dialog>
}
