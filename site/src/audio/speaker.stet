// Plays the game through the browser, which allows sound only after a press or a key.
import browser
import icons { Icon }
import sound
import tasks
import widgets/toasts
import ../play
import ./acoustics
import ./choir { Choir }
import ./cues

// Every singer is worked out for every sample, and more samples than this add nothing to hear.
const highest_sample_rate = 48_000.0

// The sound is `untouched` until someone sings, taps to start or uses its button, and is never so
// again.
type Setting = untouched | on | off | unavailable

var setting = Setting.untouched
var audio: AudioContext? = none

pub live is_untouched = @setting == :untouched

// An untouched sound is on, and only waits for the press that the browser needs.
live is_on = @setting is :untouched | :on

// Starts the sound, unless it has been turned off.
pub fn wake() {
  if @is_on { turn_on() }
}

fn turn_on() {
  if not window.supports("AudioWorkletNode") { return give_up() }
  if @audio is none {
    context = AudioContext() catch _ { return give_up() }
    @audio = at_most_highest_rate(context)
  }

  @setting = :on
  pause_or_resume()
}

// Only a context can tell the device's rate. The browser resamples one that's slower, and if it
// won't make one, the device's own still plays.
fn at_most_highest_rate(own: AudioContext) -> AudioContext {
  if own.sample_rate <= highest_sample_rate { return own }
  slower = AudioContext(sample_rate: highest_sample_rate) catch _ { return own }
  discard(own)
  slower
}

// Nothing has been connected to it, so it's silent even if it won't close.
action discard(context: AudioContext) {
  skip if running

  await context.close() catch _ { return }
}

fn turn_off() {
  @setting = :off
  pause_or_resume()
}

// Without its context the performance ends, and the choir falls silent.
fn give_up() {
  @setting = :unavailable
  @audio = none
  toasts.show("This browser can't make the sound here, but you can still play by color.")
}

// The game stands still in a hidden tab and behind the help, where its last chord would otherwise
// drone on.
action pause_or_resume() {
  restart if running

  context = @audio else return
  if @setting == :on and Window.is_visible() and not play.is_help_open {
    // A device that's busy or unplugged may come back, so this leaves the button to try again.
    await context.resume() catch _ {
      if @setting == :unavailable { return }
      @setting = :off
      toasts.show("The sound wouldn't start. Turn it on to try again.")
      await context.suspend() catch _ { give_up() }
    }
  } else {
    await context.suspend() catch _ { give_up() }
  }
}

task follow_help {
  restart on play.is_help_open

  pause_or_resume()
}

task perform {
  run while @audio is not none

  context = @audio else return
  document.on_visibilitychange(_ => pause_or_resume())

  // A browser may refuse any of the nodes, and that's a panic in the code that asked for it.
  await tasks.isolated(() => await conduct(context)) catch _ { give_up() }
}

fn conduct(context: AudioContext) {
  rate = context.sample_rate
  var (node, kept) = await sound.keep(
    context,
    () => Choir(rate, cues.singers),
    Choir.fill,
    channels: 2,
  ) else return give_up()
  output = acoustics.connect(node, context)

  // A device that won't stop would go on playing the echo.
  on_exit(() => output.disconnect())
  loop {
    latest = cues.of_game(play.game)
    await kept.run((edit it) => it.follow(latest))
    await sleep(30ms)
    _ = await Window.next_frame()
    await until @setting == :on
  }
}

pub view SoundButton() {
  <button
    class="ghost"
    disabled={@setting == :unavailable}
    on.click={if @is_on { turn_off() } else { turn_on() }}
  >
    <Icon name={if @is_on { icons.volume_2 } else { icons.volume_x }}/>
    <span class="label">
      if @is_on { "Sound on" } else { "Sound off" }
    </span>
  </button>
}
