// What the volume keeps for each file.

import ./history { History }
import ./storage { Layout, Storage, other_file_is_spared }

pub data File { name: Text, layout: Layout = Layout(), history: History }

// An idle file has no heat, and is in no move. A saved draft can have promoted blocks without a
// counted read.
pub fn File.is_idle(self) -> Bool { not @history.has_reads() and @layout.promoted.last() is none }

// The files by their ids.
pub type Files = Map<Int, File>

// Each file owns its blocks, and no block belongs to two files.
pub spec fn are_sound(files: Files, storage: Storage) -> Bool {
  (every id: Int {
    if files.get(id) is some(file) { storage.holds(file.layout) }
  })
    and every a: Int, b: Int {
      if a != b and files.get(a) is some(one) and files.get(b) is some(other) {
        one.layout.is_apart_from(other.layout)
      }
    }
}

// A file is there now if it was before, and has the same bytes.
pub spec fn is_kept(id: Int, files: Files, storage: Storage, were: Files, before: Storage) -> Bool {
  files.has(id) == were.has(id)
    and (not files.has(id) or storage.has_same_bytes(files[id].layout, before, were[id].layout))
}

pub spec fn are_kept(files: Files, storage: Storage, were: Files, before: Storage) -> Bool {
  storage.block_size == before.block_size
    and every id: Int { is_kept(id, files, storage, were, before) }
}

// A change to one file that spares the others leaves all of them sound, and the others as they
// were.
pub proof fn one_file_changed(
  files: Files,
  storage: Storage,
  were: Files,
  before: Storage,
  id: Int,
) {
  require are_sound(were, before), files.has(id), were.has(id)
  require every other: Int { other == id or identical(files.get(other), were.get(other)) }
  require storage.holds(files[id].layout)
  require storage.spares_others(files[id].layout, before, were[id].layout)

  claim are_sound(files, storage)
  claim every other: Int { other == id or is_kept(other, files, storage, were, before) }

  prove every other: Int {
    if other != id and were.has(other) {
      storage.holds(were[other].layout)
        and storage.has_same_bytes(were[other].layout, before, were[other].layout)
        and files[id].layout.is_apart_from(were[other].layout)
        and were[other].layout.is_apart_from(files[id].layout)
    }
  } by {
    other_file_is_spared(storage, files[id].layout, before, were[id].layout, were[other].layout)
  }
}
