// Chooses what to move next: the run that saves most per block, in place of free blocks and then of
// those that are cheapest to give up. It only proposes, and Move.approve decides.

import sorted { SortedMap }
import ./blocks { Span }
import ./costs { Costs, Move, Piece, Reads, one_read }
import ./runs { Run }
import ./waiting { Waiting }

// A run that's on the fast device, within one extent of each device.
pub data Resident { run: Run, is_dirty: Bool }

// A candidate's chance to move. A gap has two: one with the extra seeks that it saves, in which it
// can only fill free blocks, and a later one without them.
pub data Turn { run: Run, seeks: F64 = 0.0 }

fn Turn.with_seeks(self) -> Run {
  if @seeks > 0.0 { @run.with_jumps(@seeks) } else { @run }
}

// It's only good while the heat and the files stay as they were, apart from the moves it returns.
pub type Planner {
  costs: Costs,
  turns: List<Turn>,  // The best is last.

  // What each gap's first turn moved, by its file and start.
  filled: Map<(Int, Int), Span> = Map(),

  // What's on the fast device.
  clean: Ranking = SortedMap(),
  dirty: Ranking = SortedMap(),

  // What has been passed over or displaced, and what has been promoted, since the last retry.
  left_out: List<Run> = [],
  arrived: List<Run> = [],
  waiting: Waiting = Waiting(),
  arrivals: Int = 0,  // How many have been ranked as residents.
}

// Residents from the cheapest to give up, by their price for each block and then a tie-breaker. A
// price is never negative, so its bits are in the same order.
type Ranking = SortedMap<(u64, Int), Resident>

pub spec fn Planner.is_done(self) -> Bool { @turns.is_empty() }

// Says whether a run would pay for its move, if it lay in one piece and there were room for it.
pub fn could_pay(costs: Costs, run: Run) -> Bool {
  Move.approve(incoming(costs, run), []) is not none
}

// `candidates` are runs on the slow device. Each that could pay is within one extent. `gaps` are
// the first turns of those that have two.
pub fn Planner.new(
  costs: Costs,
  candidates: [Run],
  residents: [Resident],
  gaps: [Turn] = [],
) -> Planner {
  claim if candidates.is_empty() and gaps.is_empty() { result.is_done() }

  var turns = candidates.map(run => Turn { run })
  turns.extend(gaps.filter(gap => saving(costs, gap.with_seeks()) > saving(costs, gap.run)))
  turns.retain(turn => could_pay(costs, turn.with_seeks()))
  if turns.is_empty() { return Planner { costs, turns } }

  // Equals are taken from the front, so that a file's stretches are joined up on the fast device.
  turns.reverse()
  turns.sort_by(turn => per_block(saving(costs, turn.with_seeks()), turn.run.span))
  var planner = Planner { costs, turns }
  for at, resident in residents { planner.rank(resident, -at) }
  planner
}

fn Planner.rank(edit self, resident: Resident, tie: Int) {
  key = (price_per_block(@costs, resident).bits(), tie)
  edit ranking = if resident.is_dirty { @dirty } else { @clean }
  _ = ranking.put(key, resident)
}

// Returns the best move that fits in `free` blocks plus those that it displaces, and that copies no
// more than `allowance` blocks. A run that's too large is moved in part.
pub fn Planner.next(edit self, free: Size, allowance: Size) -> Move? {
  claim if (old self).is_done() { result is none }

  while @turns.pop() is some(turn) {
    place = (turn.run.file, Int(turn.run.span.start))
    if turn.seeks > 0.0 {
      move = @fill(turn, free, allowance) else continue
      @filled[place] = move.incoming.span
      return move
    }

    var candidate = turn.run
    if @filled.get(place) is some(span) { candidate = candidate.after(span) else continue }

    move = @best_move(candidate, free, allowance) else {
      @left_out.push(candidate)
      continue
    }

    if candidate.after(move.incoming.span) is some(rest) { @turns.push(Turn { run: rest }) }
    @make(move, candidate)
    return move
  }

  none
}

// Says whether anything was passed over or displaced, which later moves may have made room for.
pub fn Planner.has_left_any(self) -> Bool { not @left_out.is_empty() or not @waiting.is_empty() }

// Once `next` has no more, returns the best move of what was passed over or displaced. That may
// displace an earlier arrival. `stretches` is the tidy list that the candidates were cut from.
pub fn Planner.retry(edit self, free: Size, allowance: Size, stretches: [Run]) -> Move? {
  while @arrived.pop() is some(run) {
    @arrivals += 1
    @rank(Resident { run, is_dirty: false }, @arrivals)
  }

  while @left_out.pop() is some(run) {
    [stretch] = runs.overlapping(stretches, run.file, run.span) else continue  // It has no heat.
    @waiting.add(run, per_block(saving(@costs, run), run.span), stretch.span)
  }

  for candidate in @waiting.best_of_each_size() {
    move = @best_move(candidate, free, allowance) else continue
    @waiting.remove(candidate)
    if candidate.after(move.incoming.span) is some(rest) { @left_out.push(rest) }
    @make(move, candidate)
    return move
  }

  none
}

fn Planner.make(edit self, move: Move, candidate: Run) {
  @arrived.push(Run { ..candidate, span: move.incoming.span })
  for piece in move.outgoing { @displace(piece) }
}

// What's left of a resident keeps its rank, so that it's used up before another is begun.
fn Planner.displace(edit self, piece: Piece) {
  edit ranking = if piece.is_dirty { @dirty } else { @clean }
  first = ranking.pop_first() else panic("each outgoing piece came from a resident")
  @left_out.push(Run { ..first.value.run, span: piece.span })
  if first.value.run.after(piece.span) is some(rest) {
    _ = ranking.put(first.key, Resident { ..first.value, run: rest })
  }
}

fn Planner.fill(edit self, gap: Turn, free: Size, allowance: Size) -> Move? {
  size = min(gap.run.span.size(), min(free, allowance))
  if size == 0 { return none }

  // If it can displace blocks too, it does both in one move, as the rest might not pay by itself.
  if @best_move(gap.run, free, allowance) is some(move) and not move.outgoing.is_empty() {
    return none
  }

  Move.approve(incoming(@costs, gap.with_seeks().front(size)), [])
}

// Copying a dirty resident home takes a seek, however little of it goes. A small run may not pay
// for that, and mustn't then lose the clean blocks to one that saves less.
fn Planner.best_move(edit self, candidate: Run, free: Size, allowance: Size) -> Move? {
  // That seek makes what's left of a dirty resident dearer than its rank says. So it's ranked again
  // as soon as it's in the way, or it would hide all the cheaper ones.
  if @dirty.first() is some(first) and first.key.0 != price_per_block(@costs, first.value).bits() {
    if @propose(candidate, free, allowance, @dirty) is some(move)
        and move.outgoing.first() is some(piece)
        and piece.is_dirty
        and (move.incoming.span == candidate.span or copies(move) + 2 > allowance) {
      return move
    }

    left = @dirty.pop_first() else panic("it was just seen")
    @rank(left.value, left.key.1)
  }

  @propose(candidate, free, allowance, @dirty)
    else @propose(candidate, free, allowance, SortedMap())
}

// What a move takes from the allowance. Displacing one more dirty block would take two.
fn copies(move: Move) -> Int {
  move.incoming.span.size()
    + move.outgoing.sum(piece => if piece.is_dirty { piece.span.size() } else { 0 })
}

fn Planner.propose(self, candidate: Run, free: Size, allowance: Size, dirty: Ranking) -> Move? {
  var size = min(candidate.span.size(), min(free, allowance))
  var copies_left = allowance - size, displaced = List<Piece>()
  var queue = Queue { clean: Line(@clean), dirty: Line(dirty) }
  while queue.take_cheapest(@costs) is some(resident) {
    copies_per_block = if resident.is_dirty { 2 } else { 1 }
    more = min(
      resident.run.span.size(),
      min(candidate.span.size() - size, copies_left / copies_per_block),
    )
    if more == 0 { break }

    // Each piece has to be worth displacing by itself. Otherwise what's gained from free or idle
    // blocks could pay for pushing out a busier run.
    piece = outgoing(@costs, Resident { ..resident, run: resident.run.front(more) })
    gain = incoming(@costs, candidate.front(more)).saving - @costs.transfer_cost(more)
    if gain <= piece.saving + piece.cost { break }

    displaced.push(piece)
    size += more
    copies_left -= more * copies_per_block
    if more < resident.run.span.size() { break }
  }

  if size == 0 { return none }
  Move.approve(incoming(@costs, candidate.front(size)), displaced)
}

// The residents that a proposal hasn't come to yet.
type Queue { clean: Line, dirty: Line }
type Line { first: Resident?, rest: sorted.Iter<(u64, Int), Resident> }

fn Line.new(ranking: Ranking) -> Line {
  var rest = ranking.iter()
  first = copy rest.next()?.value
  Line { first, rest }
}

fn Queue.take_cheapest(edit self, costs: Costs) -> Resident? {
  is_dirty = @dirty.first is some(dirty)
    and not (@clean.first is some(clean)
      and price_per_block(costs, clean) <= price_per_block(costs, dirty))
  edit line = if is_dirty { @dirty } else { @clean }
  replace(edit line.first, copy line.rest.next()?.value)
}

fn price_per_block(costs: Costs, resident: Resident) -> F64 {
  piece = outgoing(costs, resident)
  per_block(piece.saving + piece.cost, piece.span)
}

fn incoming(costs: Costs, run: Run) -> Piece {
  Piece {
    file: run.file,
    span: run.span,
    saving: saving(costs, run),
    cost: costs.move_cost(run.span.size()),
  }
}

// A clean run's home is up to date, so it leaves without being copied.
fn outgoing(costs: Costs, resident: Resident) -> Piece {
  piece = incoming(costs, resident.run)
  if resident.is_dirty { Piece { ..piece, is_dirty: true } } else { Piece { ..piece, cost: 0s } }
}

fn saving(costs: Costs, run: Run) -> Duration {
  total = run.total()
  costs.saving(
    Reads { random: millionths(total.random), sequential: millionths(total.sequential) },
    run.span.size(),
  )
}

fn millionths(count: F64) -> i128 {
  i128(whole(count.floor())) * one_read + whole((count - count.floor()) * F64(one_read))
}

fn whole(count: F64) -> Size {
  count.round().to_int(0, 1 << 56) else panic("a count is at most the number of blocks ever read")
}

fn per_block(time: Duration, span: Span) -> F64 { time.float_seconds() / F64(span.size()) }
