import icons { Icon }
import widgets/dialog
import widgets/tooltips
import ./dials { Dials }
import ./help { Help }
import ./letter { Letter }
import ./nave { Nave }
import ./pilgrimage
import ./plan { Plan }
import ./riddles { Caption, Discovery, Inscription }
import ./walking

// Her progress is never thrown away unless she has just agreed to it.
claim before pilgrimage.begin_again() { dialog.confirm returned true }

view Page() {
  <main class="dark" on.keydown={press(event)} on.keyup={walking.release(event)}>
    <section class="stage"><Nave/><Caption/></section>
    <aside>
      <Masthead/>
      <Inscription/>
      <Dials/>
      <Plan/>
    </aside>
    <Discovery/>
    <Letter/>
    <Help/>
    <dialog.ConfirmDialog/>
    <tooltips.Tooltips/>
  </main>
}

fn press(event: KeyEvent) {
  // Walking keys go by their place and shortcuts by their letter, so on some layouts a key is both.
  // Still, no press both moves her and runs a shortcut.
  claim walking.press never called or help.press never called

  // While Command is down, a Mac doesn't report that any other key is let go.
  if event.meta { walking.release_all() }

  // Walking wins, since every shortcut has a control of its own.
  if walking.is_walking_key(event) { walking.press(event) } else { help.press(event) }
}

view Masthead() {
  <header>
    <h1>"Where the Window Points"</h1>
    <button
      class="icon ghost"
      aria-label="Letter"
      data-tip="The builder’s letter"
      on.click={letter.open()}
    >
      <Icon name={icons.scroll_text}/>
    </button>
    <button class="icon ghost" aria-label="Help" data-tip="How to play" on.click={help.open()}>
      <Icon name={icons.info}/>
    </button>
  </header>
}
