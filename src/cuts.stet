// Remembers how short a file has been, so that a handle can tell whether the blocks that it has
// read were cut off since.

// The file was cut to `blocks`, after `earlier` other cuts.
data Cut { earlier: Int, blocks: Size }

// A cut is only kept until there's a deeper one, so they're in order of both fields.
pub type Cuts { deepest: List<Cut> = [] }

pub fn Cuts.new() -> Cuts { Cuts {} }

pub fn Cuts.count(self) -> Int {
  if @deepest.last() is some(cut) { cut.earlier + 1 } else { 0 }
}

pub fn Cuts.add(edit self, blocks: Size) {
  cut = Cut { earlier: @count(), blocks }
  @deepest.truncate(@deepest.partition_point(other => other.blocks < blocks))
  @deepest.push(cut)
}

// Says whether every cut but the first `count` has left at least this many blocks.
pub fn Cuts.have_spared(self, blocks: Size, count: Int) -> Bool {
  cut = @deepest.get(@deepest.partition_point(cut => cut.earlier < count)) else return true
  cut.blocks >= blocks
}
