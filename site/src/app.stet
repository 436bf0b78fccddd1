// A game of tossing enamel basins so that they settle inside one another.
import widgets/dialog { ConfirmDialog }
import ./clock { GameClock }
import ./coming_next { ComingNext }
import ./controls { Controls }
import ./help { Help }
import ./keys
import ./market { NightBrief, Scoreboard }
import ./rack { Rack }
import ./report { Report }
import ./scene { Scene }
import ./session
import ./sound { SoundSwitch }
import ./stacks { Stacks }
import ./week { Brief, Week }
import ./words

view Page() {
  <main class="game dark" class.at-night={session.is_night} on.keydown={keys.press(event)}>
    <header on.keydown={keys.keep_space(event)}>
      <h1>"Nest the Basins"</h1>
      <Week/>
      <div class="tools">
        <SoundSwitch/>
        <Help/>
      </div>
    </header>
    <div class="stage">
      <div id="picture" class="picture">
        if session.game.occasion is :night(night) {
          <div class="takings"><Scoreboard night={night}/><Rack/></div>
        }
        <Scene/>
        <p class="commentary" role="status">{words.commentary(session.game)}</p>
      </div>
      <Stacks/>
    </div>
    match session.game.occasion {
      :evening(day) => <Brief day={day}/>
      :night(night) => <NightBrief night={night}/>
    }
    <ComingNext/>
    <div class="panel">
      if session.game.tally() is some(tally) {
        <Report tally={tally}/>
      } else {
        <Controls/>
      }
    </div>
    <ConfirmDialog/>
    <GameClock/>
  </main>
}
