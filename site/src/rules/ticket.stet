// A ticket is all that's needed to bring the same crowd back, and it's kept in the address.
import ./difficulty { Difficulty }

pub const last_seed = 99_999

pub type Seed = Int where 1 <= it <= last_seed

pub data Ticket { seed: Seed, difficulty: Difficulty }

// Whichever part is missing or garbled gets its default, so any address opens a game.
pub fn parse(seed: Str?, difficulty: Str?, spare_seed: Seed) -> Ticket {
  Ticket {
    seed: parse_seed(seed) else spare_seed,
    difficulty: Difficulty.from_name(difficulty else "") else :friendly,
  }
}

fn parse_seed(text: Str?) -> Seed? { Seed.of(try text?.to_int()) }

expect parse("42", "derby", 9) == Ticket { seed: 42, difficulty: :derby }
expect parse(none, none, 9) == Ticket { seed: 9, difficulty: :friendly }
expect parse("42", "cup", 9) == Ticket { seed: 42, difficulty: :friendly }

expect parse(each("", "0", "-3", "100000", "4x"), "league", 9)
  == Ticket { seed: 9, difficulty: :league }
