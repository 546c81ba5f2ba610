// Chooses what to move next: the run that saves most per block, in place of free blocks and then of
// those that are cheapest to give up. It only proposes, and Move.approve decides.

import ./blocks { Span }
import ./costs { Costs, Move }
import ./estimates { could_pay, incoming, merit, saving }
import ./residents { Resident, Residents }
import ./runs { Run }
import ./waiting { Waiting }

// A candidate's chance to move. A gap has two: one with the extra seeks that it saves, in which it
// can only fill free blocks, and a later one without them.
pub data Turn { run: Run, seeks: F64 = 0.0 }

fn Turn.with_seeks(self) -> Run {
  if @seeks > 0.0 { @run.with_jumps(@seeks) } else { @run }
}

// It's only good while the heat and the files stay as they were, apart from the moves it returns.
pub type Planner {
  costs: Costs,
  turns: List<Turn>,  // The best is last.

  // What each gap's first turn moved, by its file and start.
  filled: Map<(Int, Int), Span> = Map(),

  residents: Residents,

  // What has been passed over or displaced, and what has been promoted, since the last retry.
  left_out: List<Run> = [],
  arrived: List<Run> = [],
  waiting: Waiting = Waiting(),
}

pub spec fn Planner.is_done(self) -> Bool { @turns.is_empty() }

// `candidates` are runs on the slow device. Each that could pay is within one extent. `gaps` are
// the first turns of those that have two.
pub fn Planner.new(
  costs: Costs,
  candidates: [Run],
  residents: [Resident],
  gaps: [Turn] = [],
) -> Planner {
  claim if candidates.is_empty() and gaps.is_empty() { result.is_done() }

  var turns = candidates.map(run => Turn { run })
  turns.extend(gaps.filter(gap => saving(costs, gap.with_seeks()) > saving(costs, gap.run)))
  turns.retain(turn => could_pay(costs, turn.with_seeks()))
  if turns.is_empty() {
    return Planner { costs, turns, residents: Residents(costs, []) }
  }

  // Equals are taken from the front, so that a file's stretches are joined up on the fast device.
  turns.reverse()
  turns.sort_by(turn => merit(costs, turn.with_seeks()))
  Planner { costs, turns, residents: Residents(costs, residents) }
}

// Returns the best move that fits in `free` blocks plus those that it displaces, and that copies no
// more than `allowance` blocks. A run that's too large is moved in part.
pub fn Planner.next(edit self, free: Size, allowance: Size) -> Move? {
  claim if (old self).is_done() { result is none }

  while @turns.pop() is some(turn) {
    place = (turn.run.file, Int(turn.run.span.start))
    if turn.seeks > 0.0 {
      move = @fill(turn, free, allowance) else continue
      @filled[place] = move.incoming.span
      return move
    }

    var candidate = turn.run
    if @filled.get(place) is some(span) { candidate = candidate.after(span) else continue }

    move = @residents.find_room(candidate, free, allowance) else {
      @left_out.push(candidate)
      continue
    }

    if candidate.after(move.incoming.span) is some(rest) { @turns.push(Turn { run: rest }) }
    @make(move, candidate)
    return move
  }

  none
}

// Says whether anything was passed over or displaced, which later moves may have made room for.
pub fn Planner.has_left_any(self) -> Bool { not @left_out.is_empty() or not @waiting.is_empty() }

// Once `next` has no more, returns the best move of what was passed over or displaced. That may
// displace an earlier arrival. `stretches` is the tidy list that the candidates were cut from.
pub fn Planner.retry(edit self, free: Size, allowance: Size, stretches: [Run]) -> Move? {
  while @arrived.pop() is some(run) { @residents.add(run) }

  while @left_out.pop() is some(run) {
    [stretch] = runs.overlapping(stretches, run.file, run.span) else continue  // It has no heat.
    @waiting.add(run, merit(@costs, run), stretch.span)
  }

  for candidate in @waiting.best_of_each_size() {
    move = @residents.find_room(candidate, free, allowance) else continue
    @waiting.remove(candidate)
    if candidate.after(move.incoming.span) is some(rest) { @left_out.push(rest) }
    @make(move, candidate)
    return move
  }

  none
}

fn Planner.make(edit self, move: Move, candidate: Run) {
  @arrived.push(Run { ..candidate, span: move.incoming.span })
  for piece in move.outgoing { @left_out.push(@residents.displace(piece)) }
}

fn Planner.fill(edit self, gap: Turn, free: Size, allowance: Size) -> Move? {
  size = min(gap.run.span.size(), min(free, allowance))
  if size == 0 { return none }

  // If it can displace blocks too, it does both in one move, as the rest might not pay by itself.
  if @residents.find_room(gap.run, free, allowance) is some(move) and not move.outgoing.is_empty() {
    return none
  }

  Move.approve(incoming(@costs, gap.with_seeks().front(size)), [])
}
