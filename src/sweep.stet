// Gives each candidate its turn to move, from the one that saves most per block to the least. What
// a sweep promotes is never displaced by the same sweep.

import ./blocks { Span }
import ./costs { Costs, Move }
import ./estimates { could_pay, incoming, merit, saving }
import ./residents { Resident, Residents }
import ./retries { Retries }
import ./runs { Run }

// A candidate's chance to move. A gap has two: one with the extra seeks that it saves, in which it
// can only fill free blocks, and a later one without them.
pub data Turn { run: Run, seeks: F64 = 0.0 }

fn Turn.with_seeks(self) -> Run {
  if @seeks > 0.0 { @run.with_jumps(@seeks) } else { @run }
}

// It's only good while the heat and the files stay as they were, apart from the moves it returns.
pub type Sweep {
  costs: Costs,
  turns: List<Turn>,  // The best is last.
  residents: Residents,
  has_moved: Bool = false,

  // What each gap's first turn moved, by its file and start.
  filled: Map<(Int, Int), Span> = Map(),

  // What the other turns have promoted, and what they've passed over or displaced.
  promoted: List<Run> = [],
  left_out: List<Run> = [],
}

// It has made no move, and has none to make.
pub spec fn Sweep.is_idle(self) -> Bool { @turns.is_empty() and not @has_moved }

// `candidates` are runs on the slow device. Each that could pay is within one extent. `gaps` are
// the first turns of those that have two.
pub fn Sweep.new(
  costs: Costs,
  candidates: [Run],
  residents: [Resident],
  gaps: [Turn] = [],
) -> Sweep {
  claim if candidates.is_empty() and gaps.is_empty() { result.is_idle() }

  var turns = candidates.map(run => Turn { run })
  turns.extend(gaps.filter(gap => saving(costs, gap.with_seeks()) > saving(costs, gap.run)))
  turns.retain(turn => could_pay(costs, turn.with_seeks()))
  if turns.is_empty() {
    return Sweep { costs, turns, residents: Residents(costs, []) }
  }

  // Equals are taken from the front, so that a file's stretches are joined up on the fast device.
  turns.reverse()
  turns.sort_by(turn => merit(costs, turn.with_seeks()))
  Sweep { costs, turns, residents: Residents(costs, residents) }
}

// Returns the next move that fits in `free` blocks plus those that it displaces, and that copies no
// more than `allowance` blocks.
pub fn Sweep.next(edit self, free: Size, allowance: Size) -> Move? {
  claim if (old self).is_idle() { result is none and @is_idle() }

  while @turns.pop() is some(turn) {
    move = if turn.seeks > 0.0 {
      @fill_gap(turn, free, allowance)
    } else {
      @promote(turn.run, free, allowance)
    }

    if move is not none {
      @has_moved = true
      return move
    }
  }

  none
}

fn Sweep.fill_gap(edit self, gap: Turn, free: Size, allowance: Size) -> Move? {
  size = min(gap.run.span.size(), min(free, allowance))
  if size == 0 { return none }

  // If it can displace blocks too, it does both in one move, as the rest might not pay by itself.
  if @residents.find_room(gap.run, free, allowance) is some(move) and not move.outgoing.is_empty() {
    return none
  }

  move = try Move.approve(incoming(@costs, gap.with_seeks().front(size)), [])
  @filled[gap.run.place()] = move.incoming.span
  move
}

// If only the front of the run moves, the rest has the next turn.
fn Sweep.promote(edit self, run: Run, free: Size, allowance: Size) -> Move? {
  candidate = if @filled.get(run.place()) is some(span) { try run.after(span) } else { run }
  move = @residents.find_room(candidate, free, allowance) else {
    @left_out.push(candidate)
    return none
  }

  if candidate.after(move.incoming.span) is some(rest) { @turns.push(Turn { run: rest }) }
  @promoted.push(Run { ..candidate, span: move.incoming.span })
  for piece in move.outgoing { @left_out.push(@residents.displace(piece)) }
  move
}

// Says whether its moves may have made room for something that it passed over or displaced.
pub fn Sweep.may_have_made_room(self) -> Bool { @has_moved and not @left_out.is_empty() }

// Ends the sweep. `stretches` is the tidy list that its candidates were cut from.
pub fn Sweep.into_retries(take self, stretches: [Run]) -> Retries {
  for run in reverse @promoted { @residents.add(run) }
  Retries(@costs, take @residents, @left_out, stretches)
}
