// Rules about a series of calls. Each function makes the real calls, and claims that the rule held.

import ./hotextents { Handle, Options, Volume }

pub type Length = Size where it > 0

// After a read of `size` bytes, the next starts `step` bytes later, or where the furthest ended.
pub data Overlap { size: Size, step: Length }

// Whatever else has happened on a volume, a lone pass leaves its heat alone. Its reads can have any
// sizes, and may follow each other, overlap or lie inside earlier ones.
pub fn an_overlapping_pass_leaves_no_heat(
  edit volume: Volume,
  edit file: Handle,
  reads: [Overlap],
) {
  claim if (old volume).is_lone_pass(old file, 0) { succeeds and volume.has_same_heat(old volume) }

  var offset: Size = 0, furthest: Size = 0
  for read in reads {
    invariant offset <= furthest
    invariant if (old volume).is_lone_pass(old file, 0) {
      volume.has_same_heat(old volume) and every next: Int {
        if offset <= next <= furthest { volume.is_lone_pass(file, next) }
      }
    }

    furthest = max(furthest, offset + volume.read(edit file, offset, read.size).size)
    offset += min(read.step, furthest - offset)
  }
}

pub type Pause = Duration where it >= 0s

// After each read time passes, and then migration may copy some blocks.
pub data Step { read: Length, pause: Pause, max_blocks: Size }

// It begins once it's due and the delay has passed, and needn't reach the file's end.
pub data Backup { delay: Pause, steps: List<Step> }

// Backups that begin 12 hours or more apart never copy a block, whatever the options, the file's
// size and the sizes of the reads, and however long they take. Returns the blocks that were copied.
pub fn backups_copy_nothing(options: Options, size: Length, backups: [Backup]) -> Int {
  claim succeeds == (size.ceil_div(options.block_size) <= options.slow_blocks)
  claim if succeeds { result == 0 }

  var volume = Volume(options), copied = 0, until_due: Pause = 0s
  scene = volume.create("scene")
  volume.resize(scene, size)

  spec var period = -1
  for backup in backups {
    invariant copied == 0 and is_ready(volume, scene, period)
    invariant (period + 1) * 43_200_000_000 <= volume.micros() + until_due.micros()

    volume.advance(until_due)
    volume.advance(backup.delay)
    until_due = 12h
    spec period = volume.period()
    copied += back_up(edit volume, scene, backup.steps, edit until_due)
  }

  copied
}

// The volume is cold, and the scene's last backup began in this period or before.
spec fn is_ready(volume: Volume, scene: Handle, period: Int) -> Bool {
  volume.is_cold()
    and volume.length(scene) > 0
    and scene.is_new()
    and volume.has_room_after(scene, period)
}

fn back_up(edit volume: Volume, scene: Handle, steps: [Step], edit until_due: Pause) -> Int {
  proved require volume.is_lone_pass(scene, 0) and is_ready(volume, scene, volume.period())

  spec period = (old volume).period()
  spec due = (old volume).micros() + (old until_due).micros()
  claim succeeds and result == 0 and is_ready(volume, scene, period)
  claim volume.micros() + until_due.micros() >= due

  var file = copy scene, offset: Size = 0, copied = 0
  for step in steps {
    invariant copied == 0 and is_ready(volume, scene, period)
    invariant volume.is_lone_pass(file, offset) and volume.has_room_after(file, period)
    invariant file.is_for_the_file_of(scene) and (offset > 0 or volume.period() == period)

    offset += volume.read(edit file, offset, step.read).size
    volume.advance(step.pause)
    until_due = max(until_due - step.pause, 0s)
    copied += volume.migrate(step.max_blocks).copied_blocks
  }

  copied
}
