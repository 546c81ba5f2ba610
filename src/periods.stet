// The volume's time, in periods of 12 hours from when it was made. Passes over a file only add up
// if they begin in the same period.

pub const length = 12h

pub data Time { period: Size = 0, into_period: Duration = 0s } where 0s <= into_period < length

pub spec fn Time.micros(self) -> Int { @period * 43_200_000_000 + @into_period.micros() }

pub fn Time.after(self, elapsed: Duration) -> Time {
  require elapsed >= 0s

  claim result.micros() == @micros() + elapsed.micros()

  // Times that are 12 hours or more apart are never in the same period.
  claim if elapsed >= 12h { result.period > @period }

  rest = @into_period + elapsed % length
  Time { period: @period + elapsed / length + rest / length, into_period: rest % length }
}

pub fn Time.since(self, earlier: Time) -> Duration {
  length * (@period - earlier.period) + (@into_period - earlier.into_period)
}
