// Lets a draft inherit the fast device's blocks from the file that it replaces. They're compared
// before that file is removed, and taken afterward, since a fast block keeps its bytes when it's
// freed.

part of storage

// Returns the file's promoted blocks that the draft has on the slow device with the same bytes.
pub fn Storage.unchanged(edit self, file: Layout, draft: Layout) -> ExtentMap {
  var offered = copy file.promoted
  for span in draft.promoted.spans() { _ = offered.remove(span) }

  var found = ExtentMap()
  for extent in offered.extents() {
    for home in draft.home.within(extent.span) {
      part = Extent { span: home.span, address: extent.address_of(home.span.start) }
      found.insert_where(part, @fast.compare(part.on_device(), edit @slow, home.address))
    }
  }

  found
}

// Promotes blocks without copying them, to free blocks of the fast device that have their bytes.
pub fn Storage.inherit(edit self, edit file: Layout, unchanged: ExtentMap) {
  for extent in unchanged.extents() {
    @fast_space.reserve(extent.on_device())
    file.promoted.insert(extent)
  }
}
