// A browser allows sound only once a finger has lifted, so a phone's first note would be silent.
import ../audio/speaker
import ../focus { EveryPressCounts }

// It lies over its children and isn't one of them, so they don't hear the tap. A quick second tap
// is a first note.
pub view TapToStart(children: view()) {
  <EveryPressCounts class="covered">
    children()
    if speaker.is_untouched {
      <button class="plain start" on.click={start()}><span>"Tap to start"</span></button>
    }
  </EveryPressCounts>
}

fn start() {
  speaker.wake()
  focus.hand_keys_back()
}
