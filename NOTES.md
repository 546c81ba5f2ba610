# Notes

README.md explains the terms, such as run, pass, stretch and gap.

## Open questions about the spec
There are none.

## Rules that must always hold
1. I read back the bytes that I last wrote, even while that part of the file is being moved. I never
   see another file's bytes or ones that I cut off. After a save I read exactly the draft's bytes,
   and no handle ever reads from both versions.
2. A refused call changes nothing.
3. Migration never copies more in a day than the allowance that I set. A save uses none of it, even
   when it copies blocks back.
4. A run is only pushed off the fast device by one whose estimated saving is more than what's lost
   plus the cost of moving.
5. The parts that save the most time per block are promoted first, apart from those that have to
   wait for room, as README.md describes.
6. What artists read at random is promoted, backup or no backup, also at the start of a file. The
   exceptions are under Limits in README.md.
7. An asset that I read straight through gets the same blocks promoted, in one read or in many. The
   exceptions are under Limits in README.md.
8. Reading a file through once, or backing it up every night, never puts it on the fast device and
   never uses my allowance.
   - Through `open_for_backup`, there are no exceptions. However the backup reads, every file's
     heat, every move and the allowance used are exactly what they'd be without its reads.
   - Through `open`, the reads have to go forward through one handle, though they may overlap, and a
     nightly backup has to be a pass. Passes that begin 12 hours or more apart never add up, even in
     a file that someone is working in. An artist who reads at random through one handle gets the
     same moves, backup or no backup. The exceptions are under Limits in README.md.
9. A save never takes an unchanged block off the fast device, and the scene gets the same promoted
   blocks whether or not its previous version is kept. A block that has shifted counts as changed.
10. A previous version that nobody reads takes no room on the fast device.
11. Heat records stay within their limit, however many files I have and however I read them.
12. A file's counts are never forgotten to make room for those of a less read one, going by the
    counts as they stand then. Limits in README.md says what that means for a newly busy file.

## Other rules that a user would notice

### Counting reads
- A read carries on from its handle's last one if it starts later, or at the same byte and is
  longer, and skips no whole block past the furthest byte that this series of reads has reached. It
  may lie inside an earlier read. Only the blocks that it's the first to reach count, as sequential.
  There's no time limit, so a read can carry on from one that has faded away.
- Failing that, a read carries on from the file's last counted one in the same way, if it also ends
  later. Any other is a jump, such as going back or reading the same bytes again.
- A jump and the pieces that share it count as one read that was made at the jump. A migration
  between them makes no difference. Pieces that come a minute or more after the jump count as
  sequential, as do those after a save or a cut into what the handle has read.
- Where two ways to split a file's runs are exactly tied, rounding decides.
- A lone read of any size is forgotten after 20 half-lives, which is 40 days by default, and so are
  the splits that it made.
- In judging which file is the least read, a sequential read of a block counts for its share of a
  random one's time on the slow device. Passes or other reads that add nothing to their file's heat
  are judged by their own counts.

### Passes
- A read of a file's start, by a handle that then does nothing, is a pass. It takes three passes in
  one period to promote a header that way.
- A pass's first read is always a jump. Passes don't add to a block's other reads: the block has the
  greater of the two counts.
- A pass is complete once it has read as much as the file held when it began. What it reads after
  the end of the period that follows its own isn't counted.
- A handle that goes back to the first byte 12 hours or more after its pass began starts a new pass,
  and hasn't broken off the old one, however far that got.
- A handle that breaks off a pass has those reads counted as ordinary ones. If the file has shrunk
  since it began, they're dropped instead. Otherwise, if a later pass over that file has already
  broken off, it stays a pass.

### Moving
- Writes add no heat, and new blocks start on the slow device.
- A run that has gone cold stays on the fast device until something needs its room.
- A day is each 24 hours from when the volume was made, so two days' allowances can be spent close
  together, on either side of the boundary. Unused allowance doesn't carry over.
- A write to a promoted extent means that any part of it that's later displaced has to be copied
  back, which counts toward the allowance.
- A run that can't pay for the cheapest blocks to give up, because those have to be copied back,
  tries the cheapest clean ones instead. It doesn't search the other written ones for a better deal,
  which can lose about one seek's time on a move.
- What's left of a part that's being displaced goes next, for as long as moves can pay for it.
- A call of `migrate` can displace what it has just promoted, for a better part that couldn't pay to
  have a written one copied back.
- A move's price allows one seek on each device for each part. It leaves out seeks between the free
  places that it fills on the fast device, and those to carry on after other calls come between.
- A run that's larger than the room or the allowance is promoted from its front, as far as it fits.
- A move is judged when it begins. It's dropped, and what's left is judged again, if the day ends,
  if one of its files shrinks or is removed, or if a clean part that it displaces has been written.
- The reads that reach a gap are those that jump into it and those that carry on into it, but no
  more than its whole run has had: the run's jumps, or the reads of one block if those are more.
  Seeks that its saving has already, for jumps or as part of a stretch, are among them.
- A gap that's larger than the free blocks or the allowance is filled from its front, for an even
  share of its seeks. But if it can pay to displace blocks without those seeks, it waits its turn as
  any other part does, and takes the free blocks in that move.

### Files and saves
- Files have no holes: zeros take up blocks. A rename never replaces a file.
- After a save, the file's last counted read is the old file's, and a previous version has none.
- A pass that was under way in the draft or the previous version has no say in whether anyone else's
  read is sequential. Its handle's reads count again from the first that doesn't carry on. Going
  back to the first byte isn't always enough: if the handle's last read started there too, a longer
  one in the same period still carries on, and isn't counted.
- A save doesn't compare a block that both files had promoted. It keeps the draft's, written or not.
