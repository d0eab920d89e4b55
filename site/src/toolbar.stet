import browser
import icons { Icon }
import widgets/toasts
import ./audio/speaker { SoundButton }
import ./focus { HandsKeysBack }
import ./play
import ./rules/difficulty { Difficulty }

pub view Toolbar() {
  <HandsKeysBack class="toolbar">
    <div class="segmented" role="group" aria-label="Difficulty">
      for difficulty in Difficulty.all {
        <button
          aria-pressed={difficulty == play.ticket.difficulty}
          on.click={play.choose_difficulty(difficulty)}
        >
          {difficulty.label}
        </button>
      }
    </div>
    <div class="row end tools">
      <button class="ghost" on.click={play.restart()}>
        <Icon name={icons.rotate_ccw}/>
        <span class="label">"Restart"</span>
      </button>
      <button class="ghost" on.click={play.new_crowd()}>
        <Icon name={icons.dices}/>
        <span class="label">"New crowd"</span>
      </button>
      <button class="ghost" on.click={await copy_link()}>
        <Icon name={icons.link}/>
        <span class="label">"Share crowd {play.ticket.seed}"</span>
      </button>
      <SoundButton/>
    </div>
  </HandsKeysBack>
}

// The link comes from the game, since the address bar only follows that.
fn copy_link() {
  if await Clipboard.write("{window.origin}{window.location.pathname}{play.address()}") {
    toasts.show("Link copied. It brings the same six hundred fans.", kind: :success)
  } else {
    toasts.show("This browser wouldn't copy the link. It's in the address bar.", kind: :warning)
  }
}
