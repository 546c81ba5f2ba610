# Notes

## Open questions about the spec
- Should a read that has faded away still be one that the next can carry on from? For now it is,
  since the rule for carrying on has no time limit. So a read that lies inside its handle's last one
  isn't counted, even 90 days later.

## Rules that must always hold
1. I read back the bytes that I last wrote, even while that part of the file is being moved.
2. Migration never copies more in a day than the allowance that I set.
3. A run is only pushed off the fast device by one whose estimated saving is more than what's lost
   plus the cost of moving.
4. Backing up a file every night never puts it on the fast device, and never uses my allowance.
   - Through `open_for_backup`, there are no exceptions. However the backup reads, every file's
     heat, every move and the allowance used are exactly what they'd be without its reads. It gets
     the latest bytes, even during a move.
   - Through `open`, the backup has to be a pass. Passes that begin 12 hours or more apart never add
     up, even in a file that someone is working in. An artist who reads at random through one handle
     gets the same moves, backup or no backup. The exceptions are under Limits in README.md.
5. The parts that save the most time per block are promoted first.
6. Heat records stay within their limit, however many files I have and however I read them.
7. I never see another file's bytes, or ones that I cut off, and a refused call changes nothing.
8. What artists read at random is promoted, backup or no backup, also at the start of a file.
9. After a save I read exactly the draft's bytes, and no handle ever reads from both versions.
10. A save never takes an unchanged block off the fast device, and itself uses none of my allowance.
11. Keeping the previous version never costs the saved scene a promoted block: it gets just those
    that `replace` would give it.
12. A previous version that nobody reads takes no room on the fast device.
13. One forward pass through one handle never promotes a file, however its reads overlap.
14. An asset that I read straight through gets the same blocks promoted, in one read or in many.
15. A file's counts are never forgotten to make room for those of a less read one.

## Other rules that a user would notice
- The fast device adds no capacity. A promoted block keeps its place on the slow device.
- A day is each 24 hours from when the volume was made, so two days' allowances can be spent close
  together, on either side of the boundary.
- The caller sets the limit on heat records, which is for the whole volume.
- A read carries on from its handle's last one if it starts later, or at the same byte and is
  longer, and skips no whole block past the furthest byte that this series of reads has reached. It
  may lie inside an earlier read. Only the blocks that it's the first to reach count, as sequential.
- Failing that, a read carries on from the file's last counted one in the same way, if it also ends
  later. Any other is a jump: going back, reading the same bytes again, and reading in order with a
  new `open` for each read while someone else is reading that file.
- A jump and the reads that carry on from it through the same handle, less than a minute later,
  count as one read that was made at the jump. A migration between them makes no difference. Later
  ones count as sequential, as do those after a save or a cut into what the handle has read.
- Where two ways to split a file's runs are exactly tied, rounding decides.
- A read of a file's start, by a handle that then does nothing, is a pass. It takes three passes in
  one period to promote a header that way.
- A pass's first read is always a jump. Passes don't add to a block's other reads: the block has the
  greater of the two counts.
- A pass is complete once it has read as much as the file held when it began. What it reads after
  the end of the period that follows its own isn't counted.
- A handle that goes back to the first byte 12 hours or more after its pass began starts a new pass,
  and hasn't broken off the old one, however far that got.
- A handle that breaks off a pass has those reads counted as ordinary ones. If the file has shrunk
  since it began, they're dropped instead. Otherwise, if a later pass over that file has already
  broken off, it stays a pass.
- Counts that have faded below a millionth of a read are forgotten, with the splits that they made.
  For a lone read of any size that takes 20 half-lives, which is 40 days by default.
- Writes add no heat, and new blocks start on the slow device.
- A run that has gone cold stays on the fast device until something needs its room.
- A write to a promoted extent means that any part of it that's later displaced has to be copied
  back, which counts toward the allowance. Unused allowance doesn't carry over.
- A run that can't pay for the cheapest blocks to give up, because those have to be copied back,
  tries the cheapest clean ones instead. It doesn't search the other written ones for a better deal,
  which can lose about one seek's time on a move.
- What's left of a part that's being displaced goes next, for as long as moves can pay for it.
- A call of `migrate` that copies less than it may leaves nothing that another would move at once,
  apart from gaps that its own moves made. So it can displace what it has just promoted, for a
  better part that couldn't pay to have a written one copied back.
- A move's price allows one seek on each device for each part. It leaves out seeks between the gaps
  that it fills on the fast device, and those to carry on after other calls have come between.
- A run that's larger than the room or the allowance is promoted from its front, as far as it fits.
- A move is judged when it begins. It's dropped, and what's left is judged again, if the day ends,
  if one of its files shrinks, is removed, replaces another or is replaced, or if a clean part that
  it displaces has been written.
- When counts have to be forgotten, the least read file's go first, by the counts as they stand
  then. A sequential read of a block counts for its share of a random one's time on the slow device.
  Passes or other reads that add nothing to their file's heat are judged by their own counts.
- Files have no holes: zeros take up blocks. A rename never replaces a file.
- After a save, the file's last counted read is the old file's, and a previous version has none. A
  pass that was under way in the draft or the previous version has no say in whether anyone else's
  read is sequential. Once its handle goes elsewhere, or back to the first byte, that handle's reads
  count again. Every handle still remembers its own last read.
- A previous version that people do read competes for the fast device like any other file, so
  migration may later displace part of the scene for it.
- What `replace_keeping` copies back doesn't count toward the allowance, so saves and migration
  together can copy more in a day than that.
- A save doesn't compare a block that both files had promoted. It keeps the draft's, written or not.
- The reads that reach a gap are those that jump into it and those that carry on into it, but no
  more than its whole run has had: the run's jumps, or the reads of one block if those are more.
  Seeks that its saving has already, for jumps or as part of a stretch, are among them.
- A gap that's larger than the free blocks or the allowance is filled from its front, for an even
  share of its seeks. But if it can pay to displace blocks without those seeks, it waits its turn as
  any other part does, and takes the free blocks in that move.
