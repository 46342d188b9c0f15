import widgets/tooltips
import ./dials { Dials }
import ./nave { Nave }
import ./plan { Plan }
import ./riddles { Caption, Discovery, Inscription }
import ./walking

view Page() {
  <main class="dark" on.keydown={walking.press(event)} on.keyup={walking.release(event)}>
    <section class="stage"><Nave/><Caption/></section>
    <aside>
      <header><h1>"Where the Window Points"</h1></header>
      <Inscription/>
      <Dials/>
      <Plan/>
    </aside>
    <Discovery/>
    <tooltips.Tooltips/>
  </main>
}
