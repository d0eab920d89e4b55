import widgets/toasts
import ./coach { Coach }
import ./panel/camps { Camps }
import ./panel/chant { ChantPanel }
import ./panel/goal { Goal }
import ./panel/help { Help }
import ./panel/result { Result }
import ./panel/river { River }
import ./panel/scoreboard { Scoreboard }
import ./play
import ./stage/stadium { Stadium }
import ./stage/start { TapToStart }
import ./toolbar { Toolbar }

view Page() {
  <div class="page dark">
    <header class="row">
      <h1>"Lead the Stadium"</h1>
      <Toolbar/>
    </header>
    <main class.won={play.game.victory is not none}>
      <section class="stage">
        <TapToStart><Stadium/></TapToStart>
        <Coach/>
      </section>
      if play.game.victory is not none { <ChantPanel/> }
      <aside>
        if play.game.victory is some(victory) { <Result victory={victory}/> } else { <Goal/> }
        if play.is_help_open { <Help on.close={play.close_help()}/> }
        <Scoreboard/>
        <Camps/>
        <River/>
      </aside>
    </main>
    <toasts.ToastList/>
  </div>
}
