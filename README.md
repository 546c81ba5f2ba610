# hotextents

This Stet package is a file system for huge files of which only some parts are busy at a time, such
as an art studio's scenes. It keeps every file on a large slow device, measures which parts are read
at random, and copies those parts to a small fast device, within a daily allowance that you set.
Both devices are simulated in memory, so nothing is stored on a real disk.

It's proved that a read returns the latest bytes, even during a move, and that the blocks charged to
a day never exceed the allowance. That the right parts reach the fast device is only tested. The
last two sections give the details.

## Trying it

Make a program and add the package to it, where DIR is the full path of this folder.

```sh
stet new harbor tool empty
cd harbor
stet add DIR studio/hotextents
```

Put this in src/main.stet. It reads one block of a large scene five times, and then has the volume
move whatever is worth moving.

```stet
import studio/hotextents { Options, Volume }

fn main() {
  // Blocks are 4 KiB, so this is 1 GiB beside 1 TiB, and 256 MiB of migration a day.
  var volume = Volume(Options { fast_blocks: 1 << 18, slow_blocks: 1 << 28, daily_blocks: 1 << 16 })
  var scene = volume.create("harbor.scene")
  volume.resize(scene, 1 << 36)
  volume.write(scene, 40_960_000, "lighthouse")

  for _ in 0..5 { _ = volume.read(edit scene, 40_960_000, 10) }

  var backup = volume.open_for_backup("harbor.scene")
  _ = volume.read(edit backup, 0, 1 << 20)  // A backup's reads aren't counted.

  volume.advance(1h)  // Time only passes when you say so.
  _ = volume.migrate(1024)  // And blocks only move when you ask.
  for span in volume.promoted(scene) {
    Console.print("Blocks {span.start}..{span.end} are on the fast device.")
  }
}
```

Then `stet run` prints the line below. A span of blocks leaves out its end, so this is one block.

```text
Blocks 10000..10001 are on the fast device.
```

For a longer story, run `stet run demo/main.stet` in this folder. To check the package, run
`stet prove` and then `stet test --scripts`.

## Terms

- A block is **promoted** when it's copied to the fast device, and **displaced** when it has to
  leave to make room for another. It keeps its place on the slow device all along, so the fast one
  adds no capacity. **Migration** is the work of making these moves.
- A promoted block is **clean** until it's written. After that it has to be copied back to leave.
- A read **carries on** if it moves forward from the last one without skipping a whole block. Any
  other is a **jump**, which costs the slow device a seek.
- A block's **heat** is its counts of random and sequential reads, which fade as time passes. The
  volume keeps them in a limited number of **heat records**.
- A **run** is a range of a file's blocks that are read alike, and so are judged together.
- A **pass** is one handle reading a file in order from its first byte, as a backup does.
- A **stretch** is a part of a run whose blocks lie side by side on the slow device. A run in a
  scattered file has several.
- A **gap** is a part of a run that's still on the slow device, when other blocks of the same run
  are promoted.

## Calls

Offsets and sizes of files are in bytes. Spans, devices and the allowance are in blocks.

| Call | What it does |
|-|-|
| `create(name)`, `open(name)` | Return a handle. It remembers its last read, so give each reader its own. |
| `open_for_backup(name)` | Returns a handle whose reads aren't counted. It fails as `open` does. |
| `read(edit handle, offset, size)`, `read_into(edit handle, offset, edit buffer)` | Read, and count the read unless it's a backup's. |
| `write(handle, offset, bytes)`, `resize(handle, size)`, `size(handle)` | A file grows with zeros. |
| `remove(name)`, `rename(name, new_name)`, `names()` | Names are flat, with no folders. |
| `replace(draft, name)` | Gives the draft that name, and removes the old file, in one step. |
| `replace_keeping(draft, name, previous)` | Does the same, but keeps the old file under the name `previous`. |
| `advance(elapsed)` | Lets counts decay, and renews the allowance each 24 hours. |
| `migrate(max_blocks)` | Copies at most that many blocks, and returns the moves that it began, with their estimates. A longer move carries on in the next call. |
| `heat(handle)`, `promoted(handle)`, `stats()` | Show a file's runs, its blocks on the fast device, and the devices' work. |

A call fails with `:not_found`, `:already_exists` or `:no_space`. Besides the three sizes, `Options`
has `block_size` (4096), `half_life` (48 hours), `max_heat_records` (32,768 for the whole volume, of
40 bytes each), and `fast_timing` and `slow_timing` (an SSD and a hard disk). Options that make no
sense, such as a fast device that's slower than the slow one, panic, and so does a negative size,
offset or time.

**Use a handle only with the volume that it came from.** A handle from another volume isn't refused,
and can read or change an unrelated file.

## Saving

Write the new version as a draft, and `replace` the scene with it. If the draft doesn't fit, remove
it.

```stet
fn save(edit volume: Volume, contents: [u8]) {
  draft = volume.create("harbor.draft")
  volume.write(draft, 0, contents) catch e {
    volume.remove("harbor.draft")  // Otherwise its name would be taken at the next save.
    fail e
  }

  volume.replace("harbor.draft", "harbor.scene")
}
```

- **Names.** It fails with `:not_found` if there's no such draft, or else with `:already_exists` if
  the names are the same. It needs no free blocks. If no file has the name, it's a plain rename.
  The draft's handles follow it, and the old file's fail with `:not_found`, a backup's too.
- **Heat.** The new file takes over the old one's heat and remembered passes, as far as its own end.
  An unfinished pass over the old file stays a pass. The draft's own heat is dropped, and a pass
  that's under way in it is never counted.
- **Promoted blocks** stay promoted, and are clean, where the draft has the same bytes. The others
  are freed, and come back through `migrate`. The draft's own stay as they are.
- **Its cost.** It reads each of the old file's promoted blocks at most once from each file, to
  compare them. It writes no block, and uses none of the allowance. A move that's under way is
  dropped if it involves either file.

### Keeping the previous version

Save with `replace_keeping`, and you can go back. Going back is a save too, so the scene keeps its
heat and its unchanged promoted blocks. From the second save on, the slow device needs room for
three versions while the draft is written.

```stet
fn save(edit volume: Volume, contents: [u8]) {
  draft = volume.create("harbor.draft")
  volume.write(draft, 0, contents) catch e {
    volume.remove("harbor.draft")  // Otherwise its name would be taken at the next save.
    fail e
  }

  volume.replace_keeping("harbor.draft", "harbor.scene", "harbor.previous")
}

// This removes the version that was a mistake.
fn go_back(edit volume: Volume) { volume.replace("harbor.previous", "harbor.scene") }
```

- **Names.** It fails with `:not_found` if there's no such draft, or else with `:already_exists` if
  any two of the names are the same. It needs no free blocks. If no file is called `name`, it's a
  plain rename. Otherwise any file that's already called `previous` is removed.
- **The saved scene** gets the heat, passes and promoted blocks that `replace` would give it, and a
  move that involves either file is dropped.
- **The previous version** keeps its handles, a backup's too, so a reader can finish the version
  that it began. To see the new one, open the name again. It starts with no heat and nothing
  promoted, and a pass that's under way in it is never counted there. From then on it's an ordinary
  file, which is promoted if people go on reading it, and can then displace parts of the scene.
- **Its cost.** It compares blocks as `replace` does. It also copies each of the old file's promoted
  extents that has been written back to the slow device, whole, since the latest bytes are only on
  the fast one. That shows in the devices' activity, but uses none of the allowance, and happens
  even when that's spent.

## Backing up

**Have your backups open files with `open_for_backup`.** Their reads then get the latest bytes from
whichever device holds them, and show in the devices' activity, but leave no other trace. They add
no heat, take no heat records, aren't a pass, and have no say in whether anyone else's read is
sequential. So a backup can reopen a file, read ranges or retry as often as it likes.

In all else the handle is an ordinary one: it writes, resizes and follows a rename. A copy of it is
a backup's too.

## How it decides

- **Counting.** A read that jumps counts as one random block read, and the blocks after that as
  sequential ones. Both are spread over all the blocks of the read. A handle that jumps and then
  carries on within a minute has made one read, in however many pieces.
- **Passes.** Time is cut into periods of 12 hours from when the volume was made, and a pass belongs
  to the one that it began in. In each period the first pass over a block is left out, and a file's
  second pass is held back until there's a third (though `heat` shows both). Only the busiest period
  counts. So passes that begin 12 hours or more apart never add up. With the default timings, it
  takes four passes in a period to promote a large file, and three for a small one.
- **Runs.** Records are split wherever a read starts or ends. Neighbors that differ by no more than
  chance are treated as one run. When the records reach their limit, the most alike are joined, or
  the least read files are forgotten. Counts that fade below a millionth of a read are dropped.
- **Saving.** A run saves the time that its counted reads would have saved on the fast device,
  leaving out one sequential read of each block.
- **Stretches.** Each stretch is judged by itself. It costs a seek to copy, and saves one for each
  read that carries on into it.
- **Gaps.** A gap saves a seek for each read that reaches it, except the first. No seek counts
  twice. That extra saving only counts toward filling free blocks, and never toward displacing any.
- **Moving.** Runs are taken by saving per block. Each fills free blocks, and then displaces those
  that are cheapest to give up, if its saving exceeds theirs plus the time that the copying takes.
  Those that found no room, or were displaced, are then tried again until none can move.

## Limits

### Scattered files

Files that grow at the same time take turns on the slow device, with no room held back for either. A
file that grows alone can be scattered too, over the holes that removed files have left. That makes
a file slower to stream and dearer to promote. To avoid it, `resize` a file to its full size before
you write it.

### What gets promoted

- A growing file that's reread to its end through one handle is never promoted, since each read is
  longer than the last and so carries on from it.
- Reading a few bytes from each block, in order, counts as sequential, though each read takes a
  seek.
- Passes over a file's start count only for their busiest period. So it can lose its place to a
  block elsewhere that's read less often.
- One stray read can widen the run of a barely busy part, and so keep it off the fast device.
- Displacing one block of a busy run can make its reads much slower, since each then has to seek on
  the slow device. The estimate of the loss leaves those seeks out.

### The limit on heat records

With more busy files than half of `max_heat_records`, the least read are forgotten each time that
many reads have been made, and at each migration. So a newly busy file only keeps its counts if it
overtakes another between two of those times. Raise the limit if you have that many.

### Assets that are read in pieces

Whether an asset's read is a jump is decided by its first piece. So if that piece goes over the
bytes that were read just before, it's a jump, where one longer read would have carried on from
them. At the limit on records, an asset's pieces can also be joined or forgotten before it's
finished.

### After a save

- A save compares block for block, so parts that shift within the file aren't followed. After bytes
  are inserted or deleted, what follows them counts as changed, and its heat stays where it was.
- Some scattered blocks that saves change never come back, since a lone block may not be read often
  enough to pay for its own move.
- Saves can leave a scene's promoted blocks in many pieces. Once those are written, each is priced
  with a seek of its own, so the scene can keep the fast device long after it has gone cold.
- Going back doesn't restore the heat that a short draft cut off.

### Backups and other readers that use `open` or `create`

None of these applies to `open_for_backup`.

- A person who reads a whole file once a day can't be told from a backup that uses `open`. Both are
  treated alike, so that person's file is never promoted. Nor is one that's read whole twice in each
  period.
- A backup that uses `open` adds no heat to a file that has at most one other pass in that period,
  such as an artist's latest read of its header. With two or more, the backup is one more pass, and
  can tip what they read onto the fast device.
- A read that doesn't carry on from its own handle's last one is compared with the file's last
  counted one. That may be such a backup's, which can then decide whether that one read counts as
  sequential.
- Such a backup has to read each file from its first byte through one handle. If it reopens the file
  for each read, reads ranges through several handles or retries a read, its nights add up. So they
  do if it gives up and starts again through the same handle within 12 hours.
- Reading a file in order just once can promote it, if it's reopened for each read while someone
  else is reading it, since each of those reads then counts as a jump.
- Blocks that are read from a file's start again and again take up to three more heat records than
  others. With many thousands of busy files that are read whole, raise `max_heat_records`.

## Speed

These times were measured in January 2027 on a shared machine with four cores, where they vary by a
fifth or more from one try to the next.

bench/main.stet runs four weeks on 3 TiB of scenes, with 12.5 GiB busy in each. By a week's third
day the fast device serves 86% of the reads or more, where 90% is the best possible. A read of 4 KiB
took about 0.75 µs with its counting, or 1.5 µs from a gibibyte of written data, which is mostly the
wait for memory.

A `migrate` that has no move under way looks at all the records and files, and at each stretch of
the busy runs. It looks again if it has made moves, and has displaced or passed over anything. In
that bench it took 12 ms, with its moves. Having 300,000 files added about 8 ms, and looking at
262,000 stretches took 60 ms. So call it when idle, and not after each read.

An asset's later piece costs no more than another read, unless the records have been sorted since
its last one. It then took some 6 µs, which only shows with thousands of assets half read.

bench/scattered.stet grows and removes files in a million pieces, at a few microseconds for each.
Showing a file's heat looks at every record, which takes about 30 µs at the default limit, and so
does removing or shrinking a file that has had a counted read.

bench/stretches.stet checks that a migration's time grows in step with the stretches that it moves,
in whatever order. Promoting 240,000 stretches of one file, each by itself, took 0.2 s, and
displacing them with as many others took 0.7 s. A random read of such a file took about 2 µs.
bench/written.stet checks the same of displacing written parts, which took 60 to 110 ms for 24,000
new ones.

bench/saves.stet times `replace`. It took 22 ms with 128 MiB promoted, and 0.3 s with a million
one-byte blocks of which every third had changed. Filling those 350,000 gaps took 0.8 s. If either
file has had a counted read, a save also looks at every heat record, which takes about 70 µs. With
every promoted block to copy back, `replace_keeping` took 50 ms and 0.6 s on the same two scenes.

## What's proved

These hold for every call that returns. That no call panics isn't proved. Indexes and arithmetic
that the compiler can't prove safe are checked at run time, as is that the blocks to be promoted lie
inside their file and aren't on the fast device already.

**Your bytes**
- A read returns the file's latest bytes, wherever they are and even during a move. A write changes
  just the bytes that it's given, and a file grows with zeros, so you never see another file's bytes
  or ones that you cut off. Only `create`, `remove`, `replace`, `replace_keeping`, `resize` and
  `write` change any file, and each changes only its own. That a name leads to the right file,
  through renames too, is tested.
- A read is only refused if its file is gone, and a write or a resize also if there aren't enough
  free blocks. A call that's refused changes nothing.
- No block of either device has two owners, or is free while a file has it. That every block which
  no file has is free again is tested.

**Saves**
- After either kind of save, the name leads to exactly the draft's bytes. A save is only refused if
  there's no such draft or two of the names are the same.
- After `replace`, the old file's handles find nothing. When `replace_keeping` keeps a file,
  `previous` leads to it, and the handles of the file that had that name find nothing. Every other
  handle finds just the bytes that it did before.
- The new file's promoted blocks are exactly the draft's own, and those of the old file that the
  draft has with the same bytes. No other file loses a promoted block, and none of the allowance is
  used. What a save reads and writes, that the blocks are clean, and what becomes of heat, passes
  and a move that's under way are tested.
- The previous version starts with no promoted block. That it gets none for as long as nobody reads
  it is tested.

**Backups that use `open_for_backup`**
- A read through such a handle changes nothing in the volume but the devices' activity and where
  their heads are, and the handle stays a backup's. Like any read, it returns the latest bytes. That
  the activity and the heads have no effect on later heat, moves or the allowance is tested, beside
  a volume that gets no backup. So is that the read shows in the activity.

**Backups that use `open`**

Here a pass is a new handle that reads from a file's first byte, with each read starting later than
the last and skipping no byte. Its reads may overlap, or lie inside earlier ones. Passes that skip
part of a block or begin further in are tested.

- A pass leaves migration's counts exactly as they were, if the file remembers at most one other
  pass in that period. If a third comes later, this one may be counted then. That it still holds
  when other calls come between the pass's reads is tested.
- On a volume with one file and no other reads or writes, passes that begin 12 hours or more apart
  never copy a block, whatever the options, the sizes of the reads and the pauses (proved.stet).
  That's for reads that each start where the last ended. Backups that run at the same time, reuse a
  handle or meet a resize are tested. So is that they leave an artist's moves as they were, apart
  from the cases under Limits.
- Times that are 12 hours or more apart are in different periods. A pass's read of a block only
  counts if the file remembers a pass of the same period that reached that block. That a file
  remembers a period's passes correctly, when there's more than one, is tested.
- One jump and one read of each block never save enough to pay for a move. That a lone reader who
  reopens the file for each read gets just those counts is tested.

**Migration**
- A move is approved exactly when its estimated saving exceeds the estimated loss plus the cost of
  moving. That only approved moves happen is tested. So are the estimates, but only under the limit
  on heat records. At the limit, a busy part can be joined with its neighbors, and the least read
  file can be forgotten and then displaced.
- The blocks charged to a day never exceed the allowance. No call changes the allowance, and only a
  day's end renews it. That every block which migration copies is charged is tested against the
  devices' own counts. What `replace_keeping` copies back isn't charged, so a day's copying can add
  up to more than the allowance.
- The heat records that are kept never exceed their limit, which no call changes. (A call that sorts
  or joins them briefly uses a few times as much memory. Each file also has about 200 bytes for its
  passes, and 16 for each time it's cut to a larger size than before. The limit leaves those out.)

## What's only tested

- **Heat and estimates** are compared on drawn loads with counts that share no code with the
  package (tests/ledger.tests). That covers decay, passes that stall or break off, the busiest
  period, saves and gaps. Those loads stay under the limit on records, and a period of theirs only
  has three or more passes if they're whole and alike. Where runs are split and joined is tested by
  examples.
- **Assets in pieces** get the same moves as in one read each, on drawn loads whose handles take
  turns. Where the records are sorted between two pieces, their counts are compared instead
  (tests/pieces.tests).
- **Forgetting.** On drawn loads at the limit, no file loses a count while a less read one keeps any
  (src/heat.tests). Reads from 90 days ago leave the heat, the records and the moves as they'd be
  without them (tests/fading.tests).
- **The price of a move** is compared with the time that the devices then spend, on drawn layouts of
  scattered files, with a fast device that takes no time to seek (tests/scattered.tests).
- **The order of promotion** is judged by the same counts. A call's moves go from the most saved per
  block to the least, apart from those that had to wait for room. The cheapest clean blocks leave
  first, and no part is passed over that could have paid for free and clean blocks. Nor is a gap
  that pays, and fits in the free ones. After a call that copies less than it may, another only
  fills gaps that the first one made (also tests/finishing.tests).
- **The whole volume** runs beside a list of bytes for each name, with open handles, backups,
  renames, saves and a small limit on records, and also with several tasks. The heat that
  `replace_keeping` gives a scene is compared with what `replace` gives it on a copy of the volume.
- **The examples** on this page are run as they're shown (test/readme.sh).
