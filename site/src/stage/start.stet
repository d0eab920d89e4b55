// A browser allows sound only once a finger has lifted, so a phone's first note would be silent.
import ../audio/speaker

// It lies over its children and isn't one of them, so they don't hear the tap.
pub view TapToStart(children: view()) {
  <div class="covered">
    children()
    if speaker.is_untouched {
      <button class="plain start" on.click={start()}><span>"Tap to start"</span></button>
    }
  </div>
}

fn start() {
  speaker.wake()
  Window.focus("stadium")
}
