// Applies the costs to runs, whose counts are fractions of reads.

import ./blocks { Span }
import ./costs { Costs, Move, Piece, Reads, one_read }
import ./runs { Run }

// Says whether a run would pay for its move, if it lay in one piece and there were room for it.
pub fn could_pay(costs: Costs, run: Run) -> Bool {
  Move.approve(incoming(costs, run), []) is not none
}

pub fn incoming(costs: Costs, run: Run) -> Piece {
  Piece {
    file: run.owner,
    span: run.span,
    saving: saving(costs, run),
    cost: costs.move_cost(run.span.size()),
  }
}

pub fn saving(costs: Costs, run: Run) -> Duration {
  total = run.total()
  costs.saving(
    Reads { random: millionths(total.random), sequential: millionths(total.sequential) },
    run.span.size(),
  )
}

// The seconds that a run saves for each of its blocks.
pub fn merit(costs: Costs, run: Run) -> F64 { per_block(saving(costs, run), run.span) }

pub fn per_block(time: Duration, span: Span) -> F64 { time.float_seconds() / F64(span.size()) }

fn millionths(count: F64) -> i128 {
  i128(whole(count.floor())) * one_read + whole((count - count.floor()) * F64(one_read))
}

fn whole(count: F64) -> Size {
  count.round().to_int(0, 1 << 56) else panic("a count is at most the number of blocks ever read")
}
