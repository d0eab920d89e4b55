import widgets/dialog
import ../play

pub view Goal() {
  <section class="panel goal">
    <h2>"The goal"</h2>
    <p>
      "Get all eight stands onto one note. Fans only follow a pitch that's close to theirs, so meet them on their color and glide. "
      <button class="link" on.click={play.open_help()}>"How to play"</button>
    </p>
  </section>
  if play.is_help_open { <Help on.close={play.close_help()}/> }
}

view Help(on.close) {
  <dialog.Dialog class="help" aria-label="How to lead a stadium" on.close={on.close()}>
    // The focus would otherwise go to the button, and scroll a small screen to the end.
    <h2 tabindex="-1" autofocus>"How to lead a stadium"</h2>
    <dl>
      <dt>"Sing"</dt>
      <dd>
        "Press and hold a seat. The fans inside the dotted circle hear you. The white ring round your note is your breath."
      </dd>
      <dt>"Glide"</dt>
      <dd>
        "Drag up or down. The beam on the field shows which notes are close enough to pull. Once fans put their arms up, they'll follow a gentle glide and pass it on."
      </dd>
      <dt>"Win"</dt>
      <dd>
        "A note carries a stand with four in five of its singers, and at least 25 of them. Hold all eight on one note for three seconds."
      </dd>
      <dt>"Gray fans"</dt>
      <dd>"They're catching their breath, or can't reach the note in any octave."</dd>
      <dt>"Rivals"</dt>
      <dd>
        "In the League and the Derby, fans with megaphones lead camps of their own. Sing near one, close to their pitch, and they'll give it up for 50 seconds."
      </dd>
      <dt>"Keys"</dt>
      <dd>
        "Hold "
        <kbd>"Space"</kbd>
        " to sing. "
        <kbd>"↑"</kbd> " "
        <kbd>"↓"</kbd>
        " change your pitch, and "
        <kbd>"←"</kbd> " "
        <kbd>"→"</kbd>
        " walk round the stands."
      </dd>
    </dl>
    <button class="primary" on.click={on.close()}>"Back to the stands"</button>
  </dialog.Dialog>
}
