import ./nave { Nave }

view Page() {
  <main class="dark">
    <section class="stage"><Nave/></section>
  </main>
}
