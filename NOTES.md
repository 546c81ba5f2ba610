# Notes

## Open questions about the spec
- **Does the fast device add to the capacity?** We say no. A promoted block keeps its place on the
  slow device, so moving it back can't run out of room, and is free if it hasn't been written to.
- **What is a day?** We take each 24 hours from when the volume was made, and not a sliding window.
  So two days' allowances can be spent close together, on either side of the boundary.
- **How small is small?** We take a limit on the number of heat records in the whole volume, which
  the caller sets, and which doesn't grow with the files, their sizes or the reads.

## Rules that must always hold
1. I read back the bytes that I last wrote, even while that part of the file is being moved.
2. Migration never copies more in a day than the allowance that I set.
3. A run is only pushed off the fast device by one whose estimated saving is more than what's lost
   plus the cost of moving.
4. Reading a file once from start to end, as a backup does, never puts it on the fast device.
5. The parts that save the most time per block are promoted first.
6. Heat records stay within their limit, however many files I have and however I read them.
7. I never see another file's bytes, or ones that I cut off, and a refused call changes nothing.
