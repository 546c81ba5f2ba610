// What both kinds of save do once the names have been checked: the old file hands its heat and its
// promoted blocks over to the draft.

part of hotextents

// What a save does with the old file's bytes.
type OldFile = emptied | kept

// Gives a draft the old file's heat and unchanged promoted blocks, and drops any move of either.
fn Volume.hand_over(edit self, from: Int, to: Int, old_file: OldFile) {
  claim every handle: Handle {
    (handle.file == from and old_file is :emptied) or @keeps(handle, old self)
  }

  claim every handle: Handle, block: Int {
    @is_promoted(handle, block)
      == ((handle.file != from and (old self).is_promoted(handle, block))
        or (handle.file == to
          and (old self).is_promoted(Handle { file: from }, block)
          and (old self).is_unchanged(Handle { file: from }, handle, block)))
  }

  block_count = @files[to].layout.size.ceil_div(@storage.block_size)
  hand_over_heat(edit @heat_map, edit @files, from, to, block_count)
  hand_over_blocks(edit @storage, edit @files, from, to, old_file)
  @migrator.leave_alone(from)
  @migrator.leave_alone(to)
}

// Takes what a file remembers of its reads, and gives it to another in place of its own.
fn hand_over_heat(
  edit heat_map: HeatMap,
  edit files: Files,
  from: Int,
  to: Int,
  block_count: Size,
) {
  claim every id: Int {
    files.has(id) == (old files).has(id)
      and (not files.has(id) or identical(files[id].layout, (old files)[id].layout))
  }

  claim heat_map.now == old heat_map.now and heat_map.max_records == old heat_map.max_records

  legacy = files[from].history.give_up()
  files[to].history.take_over(edit heat_map, legacy, block_count)
}

// Takes all of a file's promoted blocks, and gives another those that are the same in both.
fn hand_over_blocks(
  edit storage: Storage,
  edit files: Files,
  from: Int,
  to: Int,
  old_file: OldFile,
) {
  require from != to, files.has(from), files.has(to)
  proved require are_sound(files, storage)

  claim are_sound(files, storage) and storage.block_size == old storage.block_size
  claim every id: Int {
    (id == from and old_file is :emptied) or is_kept(id, files, storage, old files, old storage)
  }

  claim every block: Int { not files[from].layout.promoted.has(block) }

  spec replaced = (old files)[from].layout
  spec draft = (old files)[to].layout
  claim every block: Int {
    files[to].layout.promoted.has(block)
      == (draft.promoted.has(block)
        or (replaced.promoted.has(block) and (old storage).is_unchanged(replaced, draft, block)))
  }

  claim every id: Int {
    id == from or id == to or identical(files.get(id), (old files).get(id))
  }

  unchanged = storage.unchanged(files[from].layout, files[to].layout)
  match old_file {
    :emptied => storage.resize(edit files[from].layout, 0)
    :kept => storage.demote_all(edit files[from].layout)
  }

  proof one_file_changed(files, storage, old files, old storage, from)

  spec freed = (files, storage)
  storage.inherit(edit files[to].layout, unchanged)
  proof one_file_changed(files, storage, freed.0, freed.1, to)
}
