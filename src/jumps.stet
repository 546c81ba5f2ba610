// Counts a jump and the reads that carry on from it as one read, so that an asset has the same heat
// in any number of pieces. They have one record between them, which grows with each piece.

part of heat

// A piece is counted as if it had come with its jump, so it has to come soon after.
const sharing_time = 1m

// How far a jump's record may be from what's expected, as a fraction. A pass may have to take over
// the record of one that began a little earlier or later, since the pass that's left out is
// whichever is ahead at the time.
const own_tolerance = 1e-9
const pass_tolerance = 0.01

// A jump to the block `start`. The handle that made it keeps it, to pass in with its next read.
pub type Jump {
  start: Size,
  made: Time,
  cuts: Int,       // How many its file had had by its latest piece.
  slot: Size = 0,  // Where its record was in the log, which may have changed since.
}

pub fn Jump.new(start: Size, now: Time, cuts: Cuts) -> Jump {
  Jump { start, made: now, cuts: cuts.count() }
}

// Returns the jump if a read that carries on can share it.
pub fn Jump.shared_with(self, visit: Visit, now: Time, cuts: Cuts) -> Jump? {
  if now.since(@made) >= sharing_time or not cuts.have_spared(visit.span.start, @cuts) {
    return none
  }

  Jump { ..self, cuts: cuts.count() }
}

// What it counts as, once its pieces have reached the block `end`.
fn Jump.up_to(self, end: Size) -> Visit {
  Visit { span: Span { start: @start, end }, is_jump: true }
}

// Counts a visit in a tally. If it can't share its jump after all, `jump` becomes none.
fn HeatMap.count(edit self, key: TallyKey, visit: Visit, edit jump: Jump?, tolerance: F64) {
  var shared_slot: Size? = none
  if not visit.is_jump and jump is some(earlier) {
    shared_slot = @spread(key, earlier, visit.span, tolerance)
    if shared_slot is none { jump = none }
  }

  slot = shared_slot else @append(key, visit.span, visit.heat())
  if edit jump is some(counted) { counted.slot = slot }
}

// Turns a jump's read into a longer one that has these blocks too, and returns its slot in the log.
// Returns none if the first is no longer counted as it was, because it's been joined, or a copy of
// the handle got there first.
fn HeatMap.spread(edit self, key: TallyKey, jump: Jump, more: Span, tolerance: F64) -> Size? {
  age = @growth(@now.since(jump.made))
  (shorter, longer) = (jump.up_to(more.start), jump.up_to(more.end))
  counted = Record { owner: key, span: shorter.span, heat: shorter.heat().times(@weight / age) }
  if @find_in_log(counted, jump.slot, tolerance) is some(slot) {
    @log[slot] = Record { owner: key, span: longer.span, heat: longer.heat().times(@weight / age) }
    return slot
  }

  if not @take_back(counted, tolerance) { return none }
  @append(key, longer.span, longer.heat().times(1.0 / age))
}

// Looks in the likely slot first, since searching the log is slow.
fn HeatMap.find_in_log(self, jump: Record, likely: Size, tolerance: F64) -> Size? {
  if @log.get(likely) is some(record) and is_same_jump(record, jump, tolerance) { return likely }
  @log.find_last_where(record => is_same_jump(record, jump, tolerance))
}

fn is_same_jump(record: Record, jump: Record, tolerance: F64) -> Bool {
  record.span == jump.span
    and record.owner == jump.owner
    and (record.heat.random - jump.heat.random).abs() < jump.heat.random * tolerance
}

// Takes a jump's read out of the sorted records, if they have it and there's room for what's left.
// That shifts all the later ones, but is only needed if the log was settled between two pieces.
fn HeatMap.take_back(edit self, jump: Record, tolerance: F64) -> Bool {
  least = jump.heat.random * (1.0 - tolerance)
  if runs.covering(@settled, jump.owner, jump.span).any(record => record.heat.random <= least) {
    return false
  }

  (first, last) = runs.bounds(@settled, jump.owner, Span { ..jump.span, end: jump.span.end + 1 })
  left = runs.subtract(@settled[first..last], jump)
  if @settled.size - (last - first) + left.size > @max_records / 2 { return false }

  after = @settled.split_off(last)
  @settled.truncate(first)
  @settled.append(left)
  @settled.append(after)
  true
}
