import widgets/toasts
import ./audio/speaker { SoundButton }
import ./panel/camps { Camps }
import ./panel/scoreboard { Scoreboard }
import ./stage/stadium { Stadium }

view Page() {
  <div class="page dark">
    <header class="row">
      <h1>"Lead the Stadium"</h1>
      <div class="row end tools"><SoundButton/></div>
    </header>
    <main>
      <section class="stage"><Stadium/></section>
      <aside>
        <Scoreboard/>
        <Camps/>
      </aside>
    </main>
    <toasts.ToastList/>
  </div>
}
