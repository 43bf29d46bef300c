import ./board { Board }

view Page() {
  <main class="dark">
    <header><h1>"The Thinning Ice Bridge"</h1></header>
    <Board/>
  </main>
}
