// The builder's letter, as much of it as has been found.
import widgets/dialog
import ./attention
import ./emblems { FigureEmblem }
import ./pilgrimage
import ./rules/calendar
import ./rules/inscriptions
import ./rules/quest { riddle_count }

pub fn open() { attention.hold_up(:letter) }

action begin_again() {
  skip if running

  detail = "The stones will close, and the builder will set seven riddles afresh."
  if await dialog.confirm("Begin again?", detail: detail, accept: "Close the stones") {
    pilgrimage.begin_again()
    attention.put_down()
  }
}

pub view Letter() {
  if attention.reading != some(:letter) { return }

  missing = riddle_count - pilgrimage.chain.solved

  <dialog.Dialog class="letter" aria-label="The letter so far" on.close={attention.put_down()}>
    <h2 tabindex="-1" autofocus>"The builder’s letter"</h2>
    <ol>
      for riddle in pilgrimage.chain.answered() key riddle.figure {
        <li>
          <svg viewBox="-1.2 -1.2 2.4 2.4" aria-hidden="true">
            <FigureEmblem figure={riddle.figure}/>
          </svg>
          <p>{inscriptions.message(riddle.figure)}</p>
          <small>
            "{calendar.date_text(riddle.time.day)}, {calendar.clock_text(riddle.time.minute)}, {riddle.stone.title()}"
          </small>
        </li>
      }
    </ol>
    <p class="ending">
      if missing == 0 {
        "Hew the mason made this."
      } else {
        "{missing.with_noun("part is", "parts are")} still behind stone."
      }
    </p>
    <footer>
      <button class="ghost" on.click={begin_again()}>"Begin again"</button>
      <button class="primary" on.click={attention.put_down()}>"Back to the chapel"</button>
    </footer>
  </dialog.Dialog>
}
