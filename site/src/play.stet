// The game that's on, and the loop that keeps it going.
import router
import ./focus
import ./records
import ./rules/census
import ./rules/difficulty { Difficulty }
import ./rules/game { Game }
import ./rules/history { History, ticks_per_sample }
import ./rules/seating { Seat, Stand }
import ./rules/ticket { Seed, Ticket, last_seed, parse }
import ./rules/ticks

const tick_ms = 1000.0 / F64(ticks.per_second)

// A hidden tab gets no frames, and the game waits for it instead of racing to catch up.
const longest_frame_ms = 250.0

pub var ticket = parse(router.query("crowd"), router.query("match"), random_seed())
pub var game = Game(@ticket.seed, @ticket.difficulty)
pub var history = History()
pub var restarts = 0

// The game stands still while the help is open.
pub var is_help_open = false

pub live stadium = census.of_stadium(@game.crowd)
pub live silences = census.silences(@game.crowd.fans)
pub live stands = Stand.all.map(stand => census.of_stand(@game.crowd, stand))
pub live stands_carried = census.most_carried(@stands)
pub live nearby = census.near_leader(@game.crowd, @game.leader.seat)

task keep_time {
  var last_frame = await Window.next_frame(), owed_ms = 0.0
  loop {
    now = await Window.next_frame()
    if not @is_help_open { owed_ms += min(now - last_frame, longest_frame_ms) }
    last_frame = now
    while owed_ms >= tick_ms {
      owed_ms -= tick_ms
      tick()
    }
  }
}

fn tick() {
  was_won = @game.victory is not none
  @game.tick()
  if not was_won and @game.victory is some(won) {
    records.add_win(@ticket.difficulty, won.ticks_played)
  }

  if @game.age % ticks_per_sample == 0 { @history.record(@stadium) }
}

pub fn address() -> Href { "?crowd={@ticket.seed}&match={@ticket.difficulty.name}" }

// Back and Forward can bring an earlier game's address without leaving the page.
task keep_address {
  restart on @ticket, router.query("crowd"), router.query("match")

  router.replace(address())
}

fn random_seed() -> Seed { 1 + Random.below(last_seed) }

pub fn restart() {
  @game = Game(@ticket.seed, @ticket.difficulty)
  @history = History()
  @restarts += 1
  focus.hand_keys_back()
}

pub fn new_crowd() {
  @ticket.seed = random_seed()
  restart()
}

pub fn choose_difficulty(difficulty: Difficulty) {
  if difficulty == @ticket.difficulty { return }
  @ticket.difficulty = difficulty
  restart()
}

pub fn open_help() { @is_help_open = true }

pub fn close_help() {
  @is_help_open = false
  focus.hand_keys_back()
}

pub fn press() { @game.press() }

pub fn release() { @game.release() }

pub fn cut_off() { @game.cut_off() }

pub fn move_to(seat: Seat) { @game.move_to(seat) }

pub fn aim_at(cents: Int) { @game.aim_at(cents) }

pub fn teach() { @game.teach() }

pub fn undo() { @game.undo() }

pub fn sing_back() { @game.sing_back() }

pub fn stop() { @game.stop() }
