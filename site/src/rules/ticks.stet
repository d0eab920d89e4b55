// The stadium moves in equal ticks, so a seed plays out the same way on every screen.

pub const per_second = 20

// As on a stadium's clock, such as "1:05".
pub fn clock_text(count: Int) -> Text {
  seconds = count / per_second
  "{seconds / 60}:{(seconds % 60).zero_pad(2)}"
}

expect clock_text(19) == "0:00" and clock_text(20) == "0:01" and clock_text(1300) == "1:05"
