import ./board { Board }
import ./panels { Logbook, Party, Turn }

view Page() {
  <main class="dark">
    <header><h1>"The Thinning Ice Bridge"</h1></header>
    <Board/>
    <div class="controls"><Party side={:west}/><Turn/><Party side={:east}/></div>
    <div class="notes"><Logbook/></div>
  </main>
}
