# Reviews

## 2027-01-08, at 5f5c2bc

Four bugs, all in what gets promoted. I found no lost or wrong byte, no panic and no stall.

**Tried,** through callers that aren't committed:
- 20,000 random runs of 1,500 steps beside a list of bytes for each file, with both saves, backups,
  half-done moves, full devices, and odd block sizes, timings, half-lives and record limits. Bytes,
  names, free blocks and migration's charges always agreed, and no previous version began with heat.
- A file of almost 2^56 bytes, empty and odd names, the longest `advance`, and 100,000 saves (5 s).
- Passes in overlapping reads, files that grow between reads, ties at the limit on records, and the
  gaps that README.md and NOTES.md name.

Each case starts from a new volume with 40,000 fast blocks, 1,048,576 slow blocks, an allowance of
40,000 and the other options at their defaults, unless it says otherwise. Files come from one
`resize`, and readers use `open`. To migrate is to call `migrate(40_000)`.

### Bugs, worst first

**1. One forward pass promotes a file, if a read lies inside the one before it.**
- Input: one handle goes through a file of 20,000 blocks once, as a parser would. At each record it
  reads 64 bytes, and then the body, which starts 8 bytes into the record. The next record follows
  the body. Bodies have 40 and 100,000 bytes by turns. Migrate.
- Right: nothing is copied. Every read starts later than the last. SPEC.md says that a single
  sequential pass never promotes a file, and src/stream.stet lets a pass's reads overlap, "as a
  parser's reads do". README.md's Limits has no such exception.
- Seen: all 20,000 blocks are promoted, and the heat has 820 random reads.
- The file's end does this to any sliding window. Read 1 MiB at every multiple of 64 KiB in a file
  of 1 MiB, and 16..256 is promoted. One such pass over each of 200 such files spends the whole
  allowance, and a scene's 1,000..2,000, read ten times in one read each, gets nothing.

**2. At the limit on records, the most read files are forgotten, and the least read displace them.**
- Input: the fast device has 16,384 blocks. Make 16,384 files of 10 blocks, read block 5 of each 100
  times, and migrate. Make 512 more, read block 5 of each twice, and migrate. No time passes.
- Right: the second migration copies nothing. NOTES.md says that "the least read files' counts are
  forgotten", and two reads can't pay for losing a hundred.
- Seen: 512 of the files that were read 100 times have no heat, and every new file keeps its own.
  Migration displaces 512 busy blocks. Its first move gives the loss as 0s, for a saving of 15.9 ms.
- It's the same with `max_heat_records: 64`, 32 fast blocks, 32 busy files and one new one.

**3. Reads from three months ago keep today's busy blocks off a fast device that has room.**
- Input: the slow device has 2^30 blocks. Make 10,000 files of 20,000 blocks, and read block 19,000
  of each once. Let 90 days pass. Twenty times, read block 500 of every file. Migrate.
- Right: 500..501 of all 10,000 files is promoted, as it is without the old reads (rule 8 in
  NOTES.md). Each old count has decayed to 3e-14 of a read, and the busy blocks need only 10,000 of
  the 32,768 records.
- Seen: 6,384 are promoted, and 33,616 fast blocks stay free. The first file's heat is one run,
  500..19,001. Repeating those twenty reads and the migration daily copies nothing for six days. The
  seventh copies 18,501 blocks to gain one busy one.
- Old reads mislead far below the limit too. In one file of 20,000 blocks, read block 2,100 once,
  let 90 days pass, and read 100..1,100 five times, in one read each. Migration promotes 100..2,101,
  half of which was never read. Without the old read it promotes 100..1,100.

**4. A growing file that's read again and again through one handle is never promoted.**
- Input: a file has 1,000 blocks. A hundred times, with no time between, one handle reads all of it
  in one read, and then appends a byte. Migrate.
- Right: 0..1,001 is promoted, as it is with a new handle for each read. README.md says that four
  passes in a period promote a large file. Without the appends, the one handle gets it promoted too.
- Seen: nothing is copied. The heat is that of one pass, 1 random and 1,000 sequential reads, though
  the slow device made 100 seeks and read 100,099 blocks.
- It's the same if each read goes from block 900 to the end, as for an index at a file's end. Then
  new handles don't help either.

### Known gaps that could hurt, for the owner to decide

- **Saves copy outside the allowance** (the open question in NOTES.md). With 40,000 blocks promoted,
  eight hourly calls of `replace_keeping`, each after a byte or two were written to the scene, wrote
  320,000 blocks to the slow device. That's eight times the day's allowance, and none was charged.
- **An artist who doesn't reopen after `replace_keeping` is working in the previous version,** with
  no warning. That handle's writes never reach the scene, and the next such save removes them. With
  100 fast blocks, twelve reads through it displaced all of the scene's promoted blocks.
- **Going back doesn't restore what a short draft cut off.** After saving an empty draft by mistake
  and going back, the scene has no heat and nothing promoted.
- **README.md's `save` leaves its draft behind if the write fails.** With 250 slow blocks and a scene
  of 100, the third save fails with `:no_space`, since it needs room for three versions. The next
  fails with `:already_exists`, even after room is made.
- **Readers that use `open` can still spend the allowance,** as Limits says. One pass that reopens
  the file for each MiB, beside an artist, got 19,744 of 20,000 blocks promoted. A nightly backup
  that retries one read got all of them on its third night.
- **Some slow reading is never promoted.** Reading 16 bytes from each of 10,000 blocks in order,
  twice, took 20,000 seeks and 160 s, but counts as sequential, and one block was promoted. A file
  of one block that was read twice every 12 hours for 30 days wasn't promoted.
- **A save that shifts the bytes by one** loses every promoted block, and migration copies them anew.
- **Two days' allowances can be spent a second apart,** on either side of a day's end.
