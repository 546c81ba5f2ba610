// The blocks that migration may copy each day. What's unused at the end of a day is lost.

const day = 24h

pub type Allowance {
  pub readonly per_day: Size,
  pub readonly spent: Size = 0,
  pub readonly time_of_day: Duration = 0s,
}
  claim @spent <= @per_day
  claim 0s <= @time_of_day < day

pub fn Allowance.new(per_day: Size) -> Allowance { Allowance { per_day } }

pub fn Allowance.left(self) -> Size { @per_day - @spent }

pub fn Allowance.spend(edit self, blocks: Size) {
  proved require blocks <= @left()
  claim @spent == old @spent + blocks and @is_same_day_as(old self)

  @spent += blocks
}

// Returns whether a new day has begun.
pub fn Allowance.advance(edit self, elapsed: Duration) -> Bool {
  require elapsed >= 0s

  // The allowance is renewed at the end of each day, and at no other time.
  spec since_midnight = (old @time_of_day).micros() + elapsed.micros()
  claim result == (since_midnight >= 86_400_000_000)
  claim @time_of_day.micros() == since_midnight % 86_400_000_000
  claim @spent == if result { 0 } else { old @spent }
  claim @per_day == old @per_day

  is_new_day = elapsed >= day - @time_of_day
  @time_of_day = (@time_of_day + elapsed % day) % day
  if is_new_day { @spent = 0 }
  is_new_day
}

pub spec fn Allowance.is_same_day_as(self, other: Allowance) -> Bool {
  @per_day == other.per_day and @time_of_day == other.time_of_day
}
