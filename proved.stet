// Rules about a series of calls. Each function makes the real calls, and claims that the rule held.

import ./hotextents { Handle, Volume }

// Whatever else has happened on a volume, a lone pass in reads of any sizes leaves its heat alone.
pub fn a_lone_pass_leaves_no_heat(edit volume: Volume, edit file: Handle, sizes: [Size]) {
  claim if (old volume).is_lone_pass(old file, 0) { succeeds and volume.has_same_heat(old volume) }

  var offset: Size = 0
  for size in sizes {
    invariant if (old volume).is_lone_pass(old file, 0) {
      volume.has_same_heat(old volume) and volume.is_lone_pass(file, offset)
    }

    offset += volume.read(edit file, offset, size).size
  }
}
