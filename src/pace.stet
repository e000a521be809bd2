// Keeps what's sent to a listener within the speed of its line.

// The fastest serial bridges run at 921,600 baud, and a byte takes ten bits.
pub type BytesPerSecond = Int where 1 <= it <= 100_000

// A timer fires a little late. The line may catch up by this much, or it would never be full.
const catch_up = 20ms

// `free_at` is when the line will have carried all that it has been given.
pub type Pace { pub readonly free_at: MonotonicTime = MonotonicTime.distant_past() }

pub fn Pace.new() -> Pace { Pace {} }

// Counts `size` bytes that are being sent now.
pub fn Pace.spend(edit self, size: u32, rate: BytesPerSecond, now: MonotonicTime) {
  @free_at = max(@free_at, now - catch_up) + time_to_carry(size, rate)
}

// Treats the line as busy until `time`, without earning anything for the pause.
pub fn Pace.pause_until(edit self, time: MonotonicTime) { @free_at = max(@free_at, time) }

pub fn time_to_carry(size: u32, rate: BytesPerSecond) -> Duration {
  // It's the exact time, rounded up to a microsecond.
  claim (result.micros() - 1) * rate < size * 1_000_000 <= result.micros() * rate

  (Int(size) * 1_000_000).ceil_div(rate) * 1us
}
