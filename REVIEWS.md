# Reviews

## 2027-01-08, at 5f5c2bc

Four bugs, all in what gets promoted. I found no lost or wrong byte, no panic and no stall.

**Tried,** through callers that aren't committed:
- 20,000 random runs of 1,500 steps beside a list of bytes for each file, with both saves, backups,
  half-done moves, full devices, and odd block sizes, timings, half-lives and record limits. Bytes,
  names, free blocks and migration's charges always agreed, and no previous version began with heat.
- A file of almost 2^56 bytes, empty and odd names, the longest `advance`, and 100,000 saves (5 s).
- Passes in overlapping reads, files that grow between reads, ties at the limit on records, and the
  gaps that README.md and NOTES.md name.

Each case starts from a new volume with 40,000 fast blocks, 1,048,576 slow blocks, an allowance of
40,000 and the other options at their defaults, unless it says otherwise. Files come from one
`resize`, and readers use `open`. To migrate is to call `migrate(40_000)`.

### Bugs, worst first

**1. One forward pass promotes a file, if a read lies inside the one before it.**
- Input: one handle goes through a file of 20,000 blocks once, as a parser would. At each record it
  reads 64 bytes, and then the body, which starts 8 bytes into the record. The next record follows
  the body. Bodies have 40 and 100,000 bytes by turns. Migrate.
- Right: nothing is copied. Every read starts later than the last. SPEC.md says that a single
  sequential pass never promotes a file, and src/stream.stet lets a pass's reads overlap, "as a
  parser's reads do". README.md's Limits has no such exception.
- Seen: all 20,000 blocks are promoted, and the heat has 820 random reads.
- The file's end does this to any sliding window. Read 1 MiB at every multiple of 64 KiB in a file
  of 1 MiB, and 16..256 is promoted. One such pass over each of 200 such files spends the whole
  allowance, and a scene's 1,000..2,000, read ten times in one read each, gets nothing.

**2. At the limit on records, the most read files are forgotten, and the least read displace them.**
- Input: the fast device has 16,384 blocks. Make 16,384 files of 10 blocks, read block 5 of each 100
  times, and migrate. Make 512 more, read block 5 of each twice, and migrate. No time passes.
- Right: the second migration copies nothing. NOTES.md says that "the least read files' counts are
  forgotten", and two reads can't pay for losing a hundred.
- Seen: 512 of the files that were read 100 times have no heat, and every new file keeps its own.
  Migration displaces 512 busy blocks. Its first move gives the loss as 0s, for a saving of 15.9 ms.
- It's the same with `max_heat_records: 64`, 32 fast blocks, 32 busy files and one new one.

**3. Reads from three months ago keep today's busy blocks off a fast device that has room.**
- Input: the slow device has 2^30 blocks. Make 10,000 files of 20,000 blocks, and read block 19,000
  of each once. Let 90 days pass. Twenty times, read block 500 of every file. Migrate.
- Right: 500..501 of all 10,000 files is promoted, as it is without the old reads (rule 8 in
  NOTES.md). Each old count has decayed to 3e-14 of a read, and the busy blocks need only 10,000 of
  the 32,768 records.
- Seen: 6,384 are promoted, and 33,616 fast blocks stay free. The first file's heat is one run,
  500..19,001. Repeating those twenty reads and the migration daily copies nothing for six days. The
  seventh copies 18,501 blocks to gain one busy one.
- Old reads mislead far below the limit too. In one file of 20,000 blocks, read block 2,100 once,
  let 90 days pass, and read 100..1,100 five times, in one read each. Migration promotes 100..2,101,
  half of which was never read. Without the old read it promotes 100..1,100.

**4. A growing file that's read again and again through one handle is never promoted.**
- Input: a file has 1,000 blocks. A hundred times, with no time between, one handle reads all of it
  in one read, and then appends a byte. Migrate.
- Right: 0..1,001 is promoted, as it is with a new handle for each read. README.md says that four
  passes in a period promote a large file. Without the appends, the one handle gets it promoted too.
- Seen: nothing is copied. The heat is that of one pass, 1 random and 1,000 sequential reads, though
  the slow device made 100 seeks and read 100,099 blocks.
- It's the same if each read goes from block 900 to the end, as for an index at a file's end. Then
  new handles don't help either.

### Known gaps that could hurt, for the owner to decide

- **Saves copy outside the allowance** (the open question in NOTES.md). With 40,000 blocks promoted,
  eight hourly calls of `replace_keeping`, each after a byte or two were written to the scene, wrote
  320,000 blocks to the slow device. That's eight times the day's allowance, and none was charged.
- **An artist who doesn't reopen after `replace_keeping` is working in the previous version,** with
  no warning. That handle's writes never reach the scene, and the next such save removes them. With
  100 fast blocks, twelve reads through it displaced all of the scene's promoted blocks.
- **Going back doesn't restore what a short draft cut off.** After saving an empty draft by mistake
  and going back, the scene has no heat and nothing promoted.
- **README.md's `save` leaves its draft behind if the write fails.** With 250 slow blocks and a scene
  of 100, the third save fails with `:no_space`, since it needs room for three versions. The next
  fails with `:already_exists`, even after room is made.
- **Readers that use `open` can still spend the allowance,** as Limits says. One pass that reopens
  the file for each MiB, beside an artist, got 19,744 of 20,000 blocks promoted. A nightly backup
  that retries one read got all of them on its third night.
- **Some slow reading is never promoted.** Reading 16 bytes from each of 10,000 blocks in order,
  twice, took 20,000 seeks and 160 s, but counts as sequential, and one block was promoted. A file
  of one block that was read twice every 12 hours for 30 days wasn't promoted.
- **A save that shifts the bytes by one** loses every promoted block, and migration copies them anew.
- **Two days' allowances can be spent a second apart,** on either side of a day's end.

## 2027-01-08, second review, at fbf09d6

Four more bugs, all in what gets promoted. The code hasn't changed, so the four above still stand.

**Tried,** through callers that aren't committed:
- The devices' time for the same reads before and after a move, and the same bytes in reads of
  different sizes.
- A full fast device whose blocks have been written, migrating twice running, and the weeks after
  saves that change scattered blocks.
- 500 layouts with known busy parts, each with steps of 1, 7 and 40,000 blocks for `migrate`, one
  `advance` or 1,800, and `read` or `read_into`. Exactly those parts were promoted every time.
- README.md's first example in a project of its own, the demo, and 100,000 short-lived files after a
  large one was removed. All were fine. I didn't repeat the first review's random runs on bytes.

The cases start as those above do. Each file is read through one handle, and a span is read in one
read, unless it says otherwise.

### Bugs, worst first

**5. A small asset that's read in pieces has just its first block promoted, which saves nothing.**
- Input: the fast device has 1,000 blocks, and "index" and "scene" have 200,000 each. In five
  rounds, read the index's blocks 100, 200 and so on up to 100,000. Migrate. The scene has an asset
  of 10 blocks at each of those places. In ten rounds, read each asset's first 16 bytes, and then
  the rest of it. Migrate.
- Right: the second migration copies nothing, as when each asset takes one read. An asset's first
  block saves no seek while its second is on the slow device. SPEC.md promotes the runs "that save
  most time per block".
- Seen: the assets' first blocks displace all of the index, for a stated saving of 79 s and a loss
  of 40 s. Repeating all those reads then takes 123.2 s, against 82.5 s without that migration.
  Three more days of them don't undo it. It's the same if assets are read a block at a time.
- Room doesn't help. On a new volume, read block 100 and then block 101, 300 times, and migrate
  twice. Only 100..101 is promoted, and those reads take 2.42 s, no less than before. With both
  blocks promoted they'd take 25 ms. A file of 10 blocks, after four passes by new handles in reads
  of 4 KiB, has only 0..1 promoted, though README.md says that three passes promote a small file.

**6. `migrate` stops early when it displaces written parts, so one night's work takes fifty.**
- Input: the fast device has 15,050 blocks, and "old" and "new" have 200,000 each. For k from 1 to
  50, read 301 blocks of "old" from block 1,000k, ten times. Migrate, write a byte at the start of
  each of those parts, and let 30 days pass. For k from 1 to 150, read 100 blocks of "new" from
  block 1,000k, ten times. Migrate.
- Right: that call copies 30,000 blocks and promotes all 150 parts, as it does if the old parts have
  300 blocks and the device 15,000. The comment on `migrate` says that a call which copies less than
  it may "found nothing more that's worth moving", apart from gaps, and these aren't gaps.
- Seen: it copies 600 blocks and promotes 3 parts. So does each of the next 49 calls, with nothing
  between them. With those reads and one migration each day, 21 parts are promoted after a week, and
  the last on the fiftieth day. NOTES.md lets the planner skip other written parts, but gives the
  cost of that as "about one seek's time on a move".

**7. After a save, a scene that nobody has read for a year can keep the whole fast device.**
- Input: the fast device has 10,000 blocks, and "scene", "other" and "draft" have 20,000 each. Read
  the scene's 100..10,100 ten times, and migrate. Write the byte 7 in the draft's blocks 100, 110
  and so on up to 10,090, `replace` the scene with it, and migrate. Write over all of the scene's
  100..10,100, and let 365 days pass. Each day for 30 days, read 100..10,100 of "other" ten times,
  and migrate.
- Right: "other" displaces the scene, as it does if the draft has no 7s. Either way the scene ends
  with the same bytes and no heat, and lies in one piece on each device, so copying it back needs
  0.28 s. Each day's reads of "other" would save over 2 s.
- Seen: nothing is copied in 30 days. The scene is priced as 1,000 parts with a seek each, 8.35 s in
  all. Thirty more reads at once do displace it, and the slow device then makes 1,001 seeks.

**8. After a save, a read from the first byte can go uncounted.** This one is slight.
- Input: "scene" and "draft" have 100 blocks each. Read the draft's first 16 bytes, `replace` the
  scene with it, and read 0..100 three times through the same handle. Migrate.
- Right: all three count, and 0..100 is promoted, as it is if the read before the save was of the
  whole draft. NOTES.md says that once such a handle goes "back to the first byte, that handle's
  reads count again".
- Seen: the heat has 2 random and 198 sequential reads, and nothing is copied.

### More known gaps that could hurt, for the owner to decide

- **Displacing one block of a busy run can make reading 16 times slower.** With 100 fast blocks,
  read 100..200 a hundred times, migrate, read block 9,000 three times, and migrate. Block 100 is
  displaced, for a stated loss of 10 ms, and the same reads go from 52 ms to 830 ms. README.md
  leaves a gap's seeks out of displacement on purpose.
- **Some blocks that a save changes don't come back.** A part of 10,000 blocks got 2,000 random
  reads a day, and a daily save changed 500 random blocks of it. Its promoted blocks fell from 9,995
  to about 8,000 in 15 days, with most of the fast device and the allowance unused.
- **A file's start loses to a block that's read a quarter as often,** since only its busiest period
  counts. With one fast block, a file of one block that was read 100 times in each period was
  displaced in the sixth, by a block in the middle of another file that was read 25 times in each.
- **A file that grows alone can be scattered too,** though Limits only warns of files that grow
  together. After every other one of 20,000 one-block files was removed, a draft of 40 MiB was
  written 4 KiB at a time, on a nearly empty device. Reading it took 80 s, or 0.26 s if it had been
  resized first.
- **One stray read can keep a busy part off an empty fast device.** Three reads of 100..1,100
  promote it, but nothing is promoted if block 2,100 is also read once.
- **A handle from another volume isn't refused.** A write through one changed an unrelated file.
  The comment on `Handle` warns against that, but README.md doesn't.
