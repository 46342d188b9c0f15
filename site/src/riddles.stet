// The riddle that's being asked, and what's found when it's answered.
import widgets/dialog
import ./emblems { FigureEmblem }
import ./hours
import ./letter
import ./nudges { Nudges }
import ./pilgrimage
import ./rules/alignment { Riddle }
import ./rules/glass { Figure }
import ./rules/guidance
import ./rules/inscriptions
import ./rules/quest { Find, riddle_count }
import ./walking

pub view Inscription() {
  solved = pilgrimage.chain.solved

  <section class="inscription" aria-label="Inscription">
    <div class="tally" role="img" aria-label="{solved} of {riddle_count} stones opened">
      for i, figure in Figure.all key i {
        <svg viewBox="-1.2 -1.2 2.4 2.4" class.found={i < solved} class.sought={i == solved}>
          <FigureEmblem figure={figure}/>
        </svg>
      }
    </div>
    if pilgrimage.chain.current() is some(riddle) {
      <Verse riddle={riddle}/>
      <p class="gloss">{inscriptions.gloss(riddle)}</p>
      <Nudges riddle={riddle}/>
    } else {
      <blockquote class="verse">
        <p>"Seven stones stand open."</p>
        <p>"The light has nothing left to point at,"</p>
        <p>"and comes every morning all the same."</p>
      </blockquote>
      <button on.click={letter.open()}>"Read the letter, or begin again"</button>
    }
  </section>
}

view Verse(riddle: Riddle) {
  <blockquote class="verse">
    for line in inscriptions.verse(riddle) { <p>{line}</p> }
  </blockquote>
}

pub view Caption() {
  riddle = pilgrimage.chain.current() else return
  words = guidance.whereabouts(riddle, nudges.given, hours.time, walking.visitor)

  <p class="caption" aria-live={if hours.is_passing { "off" } else { "polite" }}>
    if pilgrimage.stage is :sliding | :reading(_) { "The stone slides open." } else { {words} }
  </p>
}

pub view Discovery() {
  :reading(Find { answered, next }) = pilgrimage.stage else return

  <dialog.Dialog
    class="discovery"
    aria-label="Behind the stone"
    on.close={pilgrimage.put_discovery_away()}
  >
    <svg class="seal" viewBox="-1.2 -1.2 2.4 2.4" aria-hidden="true">
      <FigureEmblem figure={answered.figure}/>
    </svg>
    <h2 tabindex="-1" autofocus>"Behind {answered.stone.title()}"</h2>
    <p class="message">{inscriptions.message(answered.figure)}</p>
    if next is some(riddle) {
      <h2>"And cut beneath it"</h2>
      <Verse riddle={riddle}/>
      <button class="primary" on.click={pilgrimage.put_discovery_away()}>"Walk on"</button>
    } else {
      <button class="primary" on.click={finish()}>"Read the whole letter"</button>
    }
  </dialog.Dialog>
}

fn finish() {
  pilgrimage.put_discovery_away()
  letter.open()
}
