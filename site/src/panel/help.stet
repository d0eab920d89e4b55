import widgets/dialog
import ../play

pub view HowToPlay() {
  <button class="link" on.click={play.open_help()}>"How to play"</button>
}

pub view Help(on.close) {
  <dialog.Dialog class="help" aria-label="How to lead a stadium" on.close={on.close()}>
    // The focus would otherwise go to the button, and scroll a small screen to the end.
    <h2 tabindex="-1" autofocus>"How to lead a stadium"</h2>
    <dl>
      <dt>"Sing"</dt>
      <dd>
        "Press and hold a seat. The fans inside the dotted circle hear you. The white ring round your note is your breath."
      </dd>
      <dt>"Glide"</dt>
      <dd>
        "Drag up or down. The beam on the field shows which notes are close enough to pull. Once fans put their arms up, they'll follow a gentle glide and pass it on."
      </dd>
      <dt>"Win"</dt>
      <dd>
        "A note carries a stand with four in five of its singers, and at least 25 of them. Hold all eight on one note for three seconds."
      </dd>
      <dt>"Gray fans"</dt>
      <dd>
        "They're out of breath, can't reach their note in any octave, or are resting between a chant's rounds. The line under the camps says how many there are of each."
      </dd>
      <dt>"Rivals"</dt>
      <dd>
        "In the League and the Derby, fans with megaphones lead camps of their own. Sing near one, close to their pitch, and they'll give it up for 50 seconds."
      </dd>
      <dt>"Chants"</dt>
      <dd>
        "After a win you can teach a chant of three to eight notes. Hold a note with all eight stands for a second to write it, and glide gently to the next."
      </dd>
      <dt>"Sing back"</dt>
      <dd>
        "Your stand begins the chant, and it spreads from neighbor to neighbor. Chanters hold up white scarves. Sing along in another stand to bring it in, and win over any rivals, who keep their neighbors out. Then stay silent for a whole round, to hear the crowd sing it without you."
      </dd>
      <dt>"Keys"</dt>
      <dd>
        "Hold "
        <kbd>"Space"</kbd>
        " to sing. "
        <kbd>"↑"</kbd> " "
        <kbd>"↓"</kbd>
        " change your pitch, and "
        <kbd>"←"</kbd> " "
        <kbd>"→"</kbd>
        " walk round the stands."
      </dd>
    </dl>
    <button class="primary" on.click={on.close()}>"Back to the stands"</button>
  </dialog.Dialog>
}
