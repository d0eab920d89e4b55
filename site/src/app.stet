import ./panel/camps { Camps }
import ./panel/scoreboard { Scoreboard }
import ./stage/stadium { Stadium }

view Page() {
  <div class="page dark">
    <header><h1>"Lead the Stadium"</h1></header>
    <main>
      <section class="stage"><Stadium/></section>
      <aside>
        <Scoreboard/>
        <Camps/>
      </aside>
    </main>
  </div>
}
