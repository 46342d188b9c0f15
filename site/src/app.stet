import widgets/tooltips
import ./dials { Dials }
import ./nave { Nave }

view Page() {
  <main class="dark">
    <section class="stage"><Nave/></section>
    <aside>
      <header><h1>"Where the Window Points"</h1></header>
      <Dials/>
    </aside>
    <tooltips.Tooltips/>
  </main>
}
