# Notes

## Open questions about the spec
- **Does the fast device add to the capacity?** We say no. A promoted block keeps its place on the
  slow device, so moving it back can't run out of room, and is free if it hasn't been written to.
- **What is a day?** We take each 24 hours from when the volume was made, and not a sliding window.
  So two days' allowances can be spent close together, on either side of the boundary.
- **How small is small?** We take a limit on the number of heat records in the whole volume, which
  the caller sets, and which doesn't grow with the files, their sizes or the reads.

## Rules that must always hold
1. I read back the bytes that I last wrote, even while that part of the file is being moved.
2. Migration never copies more in a day than the allowance that I set.
3. A run is only pushed off the fast device by one whose estimated saving is more than what's lost
   plus the cost of moving.
4. Reading a file once from start to end, as a backup does, never puts it on the fast device.
5. The parts that save the most time per block are promoted first.
6. Heat records stay within their limit, however many files I have and however I read them.
7. I never see another file's bytes, or ones that I cut off, and a refused call changes nothing.

## Other rules that a user would notice
- A read is sequential if it moves forward from its handle's last read, or else the file's, without
  skipping a whole block. Reading backward is random. So is a pass that reopens the file for each
  read while someone else is reading that file.
- The first read of a pass is a jump. It can't pay for a move alone, but it adds to other reads of
  the same blocks.
- A file that's read through several times can be promoted, if that pays.
- Writes add no heat, and new blocks start on the slow device.
- A run that has gone cold stays on the fast device until something needs its room.
- A write to a promoted extent means that any part of it that's later displaced has to be copied
  back, which counts toward the allowance. Unused allowance doesn't carry over.
- A run that's larger than the room or the allowance is promoted from its front, as far as it fits.
- A move is judged when it begins. It's dropped, and what's left is judged again, if the day ends,
  if one of its files shrinks or is removed, or if a clean part that it displaces has been written.
- With more files being read than there are records, the least read files' counts are forgotten.
- Files have no holes: zeros take up blocks. A rename never replaces a file.
