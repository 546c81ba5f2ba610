// Ranks what's on the fast device from the cheapest to give up, and finds room for a run there.

import sorted { SortedMap }
import ./costs { Costs, Move, Piece }
import ./estimates { incoming, per_block }
import ./runs { Run }

// A run that's on the fast device, within one extent of each device. It's dirty if it has been
// written there.
pub data Resident { run: Run, is_dirty: Bool }

// Residents from the cheapest to give up, by their price for each block and then a tie-breaker. A
// price is never negative, so its bits are in the same order.
type Ranking = SortedMap<(u64, Int), Resident>

pub type Residents {
  costs: Costs,
  clean: Ranking = SortedMap(),
  dirty: Ranking = SortedMap(),
  last_tie: Int = 0,
}

// Of those that have the same price, the last in the list leaves first.
pub fn Residents.new(costs: Costs, all: [Resident]) -> Residents {
  var residents = Residents { costs }
  for at, resident in all { residents.rank(resident, -at) }
  residents
}

// Adds a run that has just been promoted. It leaves after all the others that have its price.
pub fn Residents.add(edit self, run: Run) {
  @last_tie += 1
  @rank(Resident { run, is_dirty: false }, @last_tie)
}

fn Residents.rank(edit self, resident: Resident, tie: Int) {
  key = (price_per_block(@costs, resident).bits(), tie)
  edit ranking = if resident.is_dirty { @dirty } else { @clean }
  _ = ranking.put(key, resident)
}

// Takes out the next outgoing piece of a move that was just found, and returns it with its heat.
// What's left of its resident keeps its rank, so that it's used up before another is begun.
pub fn Residents.displace(edit self, piece: Piece) -> Run {
  edit ranking = if piece.is_dirty { @dirty } else { @clean }
  first = ranking.pop_first() else panic("each outgoing piece came from a resident")
  if first.value.run.after(piece.span) is some(rest) {
    _ = ranking.put(first.key, Resident { ..first.value, run: rest })
  }

  Run { ..first.value.run, span: piece.span }
}

// Returns a candidate's best move that fits in `free` blocks plus those that it displaces, and that
// copies no more than `allowance` blocks. A candidate that's too large is moved in part.
//
// It displaces nothing yet, but ranks a dirty leftover again if that's in the candidate's way.
// Otherwise the leftover would hide all the cheaper dirty residents behind it.
pub fn Residents.find_room(edit self, candidate: Run, free: Size, allowance: Size) -> Move? {
  if @has_underpriced_leftover() {
    if @move_into_leftover(candidate, free, allowance) is some(move) { return move }
    @rank_leftover_again()
  }

  @best_move(candidate, free, allowance)
}

// Copying a dirty resident back takes a seek, however little of it goes. So what's left of one is
// dearer for each block than its rank says.
fn Residents.has_underpriced_leftover(self) -> Bool {
  @dirty.first() is some(first) and first.key.0 != price_per_block(@costs, first.value).bits()
}

// Returns a move that displaces the leftover first, if nothing but the allowance cuts it short.
fn Residents.move_into_leftover(self, candidate: Run, free: Size, allowance: Size) -> Move? {
  move = try @propose(candidate, free, allowance, @dirty)
  begins_with_leftover = move.outgoing.first() is some(piece) and piece.is_dirty
  goes_all_the_way = move.incoming.span == candidate.span or copies(move) + 2 > allowance
  if begins_with_leftover and goes_all_the_way { move } else { none }
}

fn Residents.rank_leftover_again(edit self) {
  leftover = @dirty.pop_first() else panic("the caller has seen it")
  @rank(leftover.value, leftover.key.1)
}

// A small run may not pay for the seek to copy a dirty resident back, and mustn't then lose the
// clean blocks to one that saves less. So it has a second try, as if none were dirty.
fn Residents.best_move(self, candidate: Run, free: Size, allowance: Size) -> Move? {
  @propose(candidate, free, allowance, @dirty)
    else @propose(candidate, free, allowance, SortedMap())
}

// What a move takes from the allowance. Displacing one more dirty block would take two.
fn copies(move: Move) -> Int {
  move.incoming.span.size()
    + move.outgoing.sum(piece => if piece.is_dirty { piece.span.size() } else { 0 })
}

// Fills the free blocks, and then displaces the cheapest of the clean residents and of `dirty`.
fn Residents.propose(self, candidate: Run, free: Size, allowance: Size, dirty: Ranking) -> Move? {
  var size = min(candidate.span.size(), min(free, allowance))
  var copies_left = allowance - size, displaced = List<Piece>()
  var queue = Queue { clean: Line(@clean), dirty: Line(dirty) }
  while queue.take_cheapest(@costs) is some(resident) {
    copies_per_block = if resident.is_dirty { 2 } else { 1 }
    more = min(
      resident.run.span.size(),
      min(candidate.span.size() - size, copies_left / copies_per_block),
    )
    if more == 0 { break }

    // Each piece has to be worth displacing by itself. Otherwise what's gained from free or idle
    // blocks could pay for pushing out a busier run.
    piece = outgoing(@costs, Resident { ..resident, run: resident.run.front(more) })
    gain = incoming(@costs, candidate.front(more)).saving - @costs.transfer_cost(more)
    if gain <= piece.saving + piece.cost { break }

    displaced.push(piece)
    size += more
    copies_left -= more * copies_per_block
    if more < resident.run.span.size() { break }
  }

  if size == 0 { return none }
  Move.approve(incoming(@costs, candidate.front(size)), displaced)
}

// The residents that a proposal hasn't come to yet.
type Queue { clean: Line, dirty: Line }
type Line { first: Resident?, rest: sorted.Iter<(u64, Int), Resident> }

fn Line.new(ranking: Ranking) -> Line {
  var rest = ranking.iter()
  first = copy rest.next()?.value
  Line { first, rest }
}

fn Queue.take_cheapest(edit self, costs: Costs) -> Resident? {
  is_dirty = @dirty.first is some(dirty)
    and not (@clean.first is some(clean)
      and price_per_block(costs, clean) <= price_per_block(costs, dirty))
  edit line = if is_dirty { @dirty } else { @clean }
  replace(edit line.first, copy line.rest.next()?.value)
}

fn price_per_block(costs: Costs, resident: Resident) -> F64 {
  piece = outgoing(costs, resident)
  per_block(piece.saving + piece.cost, piece.span)
}

// A clean run's home is up to date, so it leaves without being copied.
fn outgoing(costs: Costs, resident: Resident) -> Piece {
  piece = incoming(costs, resident.run)
  if resident.is_dirty { Piece { ..piece, is_dirty: true } } else { Piece { ..piece, cost: 0s } }
}
