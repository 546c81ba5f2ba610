// Lets a draft inherit the fast device's blocks from the file that it replaces. They're compared
// before that file gives them up, and taken afterward, since a fast block keeps its bytes when it's
// freed.

part of storage

// The draft has the block, with the same bytes as the file.
pub spec fn Storage.is_unchanged(self, file: Layout, draft: Layout, block: Int) -> Bool {
  draft.home.has(block) and every at: Int {
    @block_byte(file, block, at) == @block_byte(draft, block, at)
  }
}

// Each block in the map is one of the file's, and has its bytes at that address of the fast device.
pub spec fn Storage.mirrors(self, file: Layout, map: ExtentMap) -> Bool {
  every block: Int {
    if map.has(block) {
      file.home.has(block) and every at: Int {
        @fast.byte(map.address(block), at) == @block_byte(file, block, at)
      }
    }
  }
}

// Returns the file's promoted blocks that the draft has on the slow device with the same bytes.
pub fn Storage.unchanged(edit self, file: Layout, draft: Layout) -> ExtentMap {
  claim @holds_the_same_as(old self) and @mirrors(draft, result)
  claim every block: Int {
    result.has(block)
      == (file.promoted.has(block)
        and not draft.promoted.has(block)
        and (old self).is_unchanged(file, draft, block))
  }

  var offered = copy file.promoted
  own = draft.promoted.spans()
  for done, span in own {
    invariant every block: Int {
      if covers(own[..done], block) {
        not offered.has(block)
      } else {
        offered.slot(block) == file.promoted.slot(block)
      }
    }

    _ = offered.remove(span)
  }

  matching(edit @fast, offered, edit @slow, draft.home)
}

// Both maps have the block, and their devices have the same bytes for it.
spec fn is_match(
  fast: Device,
  promoted: ExtentMap,
  slow: Device,
  home: ExtentMap,
  block: Int,
) -> Bool {
  promoted.has(block)
    and home.has(block)
    and fast.has_same_block(promoted.address(block), slow, home.address(block))
}

// Returns the promoted blocks that have the same bytes as these homes, as clean extents.
fn matching(
  edit fast: Device,
  promoted: ExtentMap,
  edit slow: Device,
  home: ExtentMap,
) -> ExtentMap {
  claim fast.holds_the_same_as(old fast) and slow.holds_the_same_as(old slow)
  claim every block: Int {
    result.address(block)
      == if is_match(old fast, promoted, old slow, home, block) {
        promoted.address(block)
      } else {
        -1
      }
  }

  var found = ExtentMap()
  extents = promoted.extents()
  for i, extent in extents {
    invariant every block: Int {
      found.address(block)
        == if (any done in extents[..i] { done.span.has(block) })
            and is_match(old fast, promoted, old slow, home, block) {
              promoted.address(block)
            } else {
              -1
            }
    }

    stretches = home.within(extent.span)
    spec before = found
    for j, stretch in stretches {
      invariant every block: Int {
        found.address(block)
          == if (any done in stretches[..j] { done.span.has(block) })
              and is_match(old fast, promoted, old slow, home, block) {
                promoted.address(block)
              } else {
                before.address(block)
              }
      }

      part = Extent { span: stretch.span, address: extent.address_of(stretch.span.start) }
      is_same = fast.compare(part.on_device(), edit slow, stretch.address)
      prove every block: Int {
        if part.span.has(block) {
          is_same[block - part.span.start] == is_match(old fast, promoted, old slow, home, block)
        }
      }

      found.insert_where(part, is_same)
    }
  }

  found
}

// Promotes blocks without copying them, to free blocks of the fast device that have their bytes.
pub fn Storage.inherit(edit self, edit file: Layout, unchanged: ExtentMap) {
  proved require @holds(file) and @mirrors(file, unchanged)

  claim @holds(file) and @spares_others(file, old self, old file)
  claim @has_same_bytes(file, old self, old file)
  claim every block: Int {
    file.promoted.has(block) == ((old file).promoted.has(block) or unchanged.has(block))
  }

  take_back(edit file.promoted, edit @fast_space, unchanged)
}

// Adds blocks to a map at the addresses that another has for them, which have to be free.
fn take_back(edit map: ExtentMap, edit space: FreeSpace, added: ExtentMap) {
  proved require owns(map, space)

  claim owns(map, space)
  claim every block: Int {
    if added.has(block) {
      not (old map).has(block) and map.slot(block) == added.slot(block)
    } else {
      map.slot(block) == (old map).slot(block)
    }
  }

  claim every address: Int {
    if is_foreign(address, old map, old space) { is_foreign(address, map, space) }
  }

  extents = added.extents()
  for at, extent in extents {
    invariant every block: Int {
      if (any done in extents[..at] { done.span.has(block) }) {
        not (old map).has(block) and map.slot(block) == added.slot(block)
      } else {
        map.slot(block) == (old map).slot(block)
      }
    }

    space.reserve(extent.on_device())
    map.insert(extent)
  }
}
