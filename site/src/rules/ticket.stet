// A ticket is all that's needed to bring the same crowd back, and it's kept in the address.
import ./fixture { Fixture }

pub const last_seed = 99_999

pub type Seed = Int where 1 <= it <= last_seed

pub data Ticket { seed: Seed, fixture: Fixture }

// Whichever part is missing or garbled gets its default, so any address opens a game.
pub fn parse(seed: Str?, fixture: Str?, spare_seed: Seed) -> Ticket {
  Ticket {
    seed: parse_seed(seed) else spare_seed,
    fixture: Fixture.from_name(fixture else "") else :friendly,
  }
}

fn parse_seed(text: Str?) -> Seed? { Seed.of(try text?.to_int()) }

expect parse("42", "derby", 9) == Ticket { seed: 42, fixture: :derby }
expect parse(none, none, 9) == Ticket { seed: 9, fixture: :friendly }
expect parse("42", "cup", 9) == Ticket { seed: 42, fixture: :friendly }

expect parse(each("", "0", "-3", "100000", "4x"), "league", 9)
  == Ticket { seed: 9, fixture: :league }
