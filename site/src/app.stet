import icons { Icon }
import widgets/dialog
import widgets/tooltips
import ./dials { Dials }
import ./guide { Guide }
import ./letter { Letter }
import ./letting_go
import ./nave { Nave }
import ./pilgrimage
import ./plan { Plan }
import ./riddles { Caption, Discovery, Inscription }
import ./shortcuts
import ./walking

// Her progress is never thrown away unless she has just agreed to it.
claim before pilgrimage.begin_again() { dialog.confirm returned true }

view Page() {
  <main class="dark" on.keydown={route_key(event)} on.keyup={walking.release_key(event)}>
    <section class="stage"><Nave/><Caption/></section>
    <aside>
      <Masthead/>
      <Inscription/>
      <Dials/>
      <Plan/>
    </aside>
    <Discovery/>
    <Letter/>
    <Guide/>
    <dialog.ConfirmDialog/>
    <tooltips.Tooltips/>
  </main>
}

fn route_key(event: KeyEvent) {
  // Walking keys go by their place and shortcuts by their letter, so on some layouts a key is both.
  // Still, no press both moves her and runs a shortcut.
  claim walking.hold_key never called or shortcuts.run never called

  letting_go.release_keys_under_command(event)

  // Walking wins, since every shortcut has a control of its own.
  if walking.is_walking_key(event) { walking.hold_key(event) } else { shortcuts.run(event) }
}

view Masthead() {
  <header>
    <h1>"Where the Window Points"</h1>
    <button
      class="icon ghost"
      aria-label="Letter"
      data-tip="The builder’s letter"
      on.click={letter.open()}
    >
      <Icon name={icons.scroll_text}/>
    </button>
    <button class="icon ghost" aria-label="Help" data-tip="How to play" on.click={guide.open()}>
      <Icon name={icons.info}/>
    </button>
  </header>
}
