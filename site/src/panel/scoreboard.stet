import ../play
import ../records
import ../rules/ticks

pub view Scoreboard() {
  <dl class="panel scoreboard">
    <div><dt>"Stands"</dt><dd>"{play.stands_carried}" <small>"/8"</small></dd></div>
    <div><dt>"Time"</dt><dd>{ticks.clock_text(play.game.ticks_played)}</dd></div>
    <div>
      <dt>"Best"</dt><dd>{records.best(play.ticket.difficulty).map(ticks.clock_text) else "–"}</dd>
    </div>
  </dl>
}
