import widgets/tooltips
import ./dials { Dials }
import ./nave { Nave }
import ./plan { Plan }
import ./walking

view Page() {
  <main class="dark" on.keydown={walking.press(event)} on.keyup={walking.release(event)}>
    <section class="stage"><Nave/><Plan/></section>
    <aside>
      <header><h1>"Where the Window Points"</h1></header>
      <Dials/>
    </aside>
    <tooltips.Tooltips/>
  </main>
}
