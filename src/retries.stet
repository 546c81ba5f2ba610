// Tries again to move what a sweep passed over or displaced, until none of it can move.
//
// Unlike a sweep, it may displace what has just been promoted. That's how a small run gets in that
// can't pay to have a dirty resident copied back: a larger run pays, and then gives way to it.

import ./costs { Costs, Move }
import ./estimates { merit }
import ./residents { Residents }
import ./runs { Run }
import ./waiting { Waiting }

pub type Retries { costs: Costs, residents: Residents, waiting: Waiting = Waiting() }

// `stretches`, here and below, is the tidy list that the sweep's candidates were cut from.
pub fn Retries.new(
  costs: Costs,
  take residents: Residents,
  left_out: [Run],
  stretches: [Run],
) -> Retries {
  var retries = Retries { costs, residents }
  retries.wait(left_out, stretches)
  retries
}

pub fn Retries.has_any_waiting(self) -> Bool { not @waiting.is_empty() }

// Returns the best move of a waiting run that fits in `free` blocks plus those that it displaces,
// and that copies no more than `allowance` blocks.
pub fn Retries.next(edit self, free: Size, allowance: Size, stretches: [Run]) -> Move? {
  for candidate in @waiting.best_of_each_size() {
    move = @residents.find_room(candidate, free, allowance) else continue
    @waiting.remove(candidate)

    var left_out = List<Run>()
    if candidate.after(move.incoming.span) is some(rest) { left_out.push(rest) }
    for piece in move.outgoing { left_out.push(@residents.displace(piece)) }
    @residents.add(Run { ..candidate, span: move.incoming.span })
    @wait(left_out, stretches)
    return move
  }

  none
}

fn Retries.wait(edit self, left_out: [Run], stretches: [Run]) {
  for run in reverse left_out {
    [stretch] = runs.overlapping(stretches, run.owner, run.span) else continue  // It has no heat.
    @waiting.add(run, merit(@costs, run), stretch.span)
  }
}
