// Estimates what a run saves on the fast device and what it costs to move, and holds the rule that
// weighs one against the other.

import ./blocks { Span }
import ./device { Timing }

pub data Costs { fast: Timing, slow: Timing }
  where fast.seek <= slow.seek and fast.per_block <= slow.per_block

// Counts are in millionths, since a piece may be a single block with a fraction of a read.
pub const one_read = 1_000_000

// The block reads of a whole run. They're expected to be repeated once, as its counts stand.
pub data Reads { random: i128, sequential: i128 } where random >= 0 and sequential >= 0

// The time that the reads would save on the fast device. The first sequential read of each block is
// left out, since a backup or a scan says nothing about what will be read next.
pub fn Costs.saving(self, reads: Reads, blocks: Size) -> Duration {
  claim result >= 0s

  // One pass, which is one jump and a read of each block, never saves more than a move costs.
  claim if reads.random <= one_read and reads.sequential <= blocks * one_read and blocks > 0 {
    result <= @move_cost(blocks)
  }

  per_sequential = @slow.per_block - @fast.per_block
  per_random = @slow.seek - @fast.seek + per_sequential
  repeated = max(reads.sequential - i128(blocks) * one_read, 0)
  saved = reads.random * per_random.micros() + repeated * per_sequential.micros()

  // Like any Duration, it stops at the longest that there is.
  Int(min((saved + one_read / 2) / one_read, Int.max_value())) * 1us
}

// The time that both devices spend on copying blocks that lie side by side from one to the other.
pub fn Costs.move_cost(self, blocks: Size) -> Duration {
  @slow.seek + @fast.seek + @transfer_cost(blocks)
}

pub fn Costs.transfer_cost(self, blocks: Size) -> Duration {
  (@slow.per_block + @fast.per_block) * blocks
}

// Blocks of a file, with what they save while they're on the fast device and what it costs to move
// them on or off it. A dirty piece has been written there, so it has to be copied back to leave.
pub data Piece { file: Int, span: Span, saving: Duration, cost: Duration, is_dirty: Bool = false }
  where saving >= 0s and cost >= 0s

// A promotion, with the pieces that have to leave to make room for it. Nothing is moved without
// one.
pub type Move { pub readonly incoming: Piece, pub readonly outgoing: List<Piece> }
  claim pays(@incoming, @outgoing)

// The saving exceeds the loss plus the cost of moving.
pub spec fn pays(incoming: Piece, outgoing: [Piece]) -> Bool {
  incoming.saving.micros()
    > incoming.cost.micros() + outgoing.sum(piece => piece.saving.micros() + piece.cost.micros())
}

// Returns the move if it pays.
pub fn Move.approve(incoming: Piece, outgoing: [Piece]) -> Move? {
  claim (result is not none) == pays(incoming, outgoing)
  claim if result is some(move) { move.incoming == incoming and move.outgoing == outgoing }

  // A piece is never pushed out by one that saves no more than it does, so two can't take turns.
  claim if result is not none {
    every piece in outgoing { piece.saving < incoming.saving }
  }

  var price = i128(incoming.cost.micros())
  for piece in outgoing { price += piece.saving.micros() + piece.cost.micros() }
  if incoming.saving.micros() <= price { return none }

  Move { incoming, outgoing: outgoing.list() }
}
