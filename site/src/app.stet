// A game of tossing enamel basins so that they settle inside one another.
import ./controls { Controls }
import ./scene { Scene }

view Page() {
  <main class="game dark">
    <header><h1>"Nest the Basins"</h1></header>
    <div class="stage"><Scene/></div>
    <Controls/>
  </main>
}
