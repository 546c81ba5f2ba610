// Runs on the slow device that could pay for a move, but have found no room so far.
//
// If the best run of some size can't move, no other of that size can. So only those have to be
// tried again after each move, however many are waiting.

import sorted { SortedMap }
import ./blocks { Span }
import ./runs { Run }

// `merit` is what it saves for each block, which is never negative.
data Entry { run: Run, merit: F64 }

type Place = (Int, Int)
type Rank = (Int, u64, Place)

fn Entry.rank(self) -> Rank { (@run.span.size(), ~@merit.bits(), @run.place()) }

pub type Waiting {
  by_place: SortedMap<Place, Entry> = SortedMap(),
  by_size: SortedMap<Rank, Entry> = SortedMap(),  // The best of each size is first.
}

pub fn Waiting.new() -> Waiting { Waiting {} }

pub fn Waiting.is_empty(self) -> Bool { @by_place.is_empty() }

// Adds a run, as one with any that it touches inside `stretch`.
pub fn Waiting.add(edit self, run: Run, merit: F64, stretch: Span) {
  var span = run.span
  var earlier = @by_place.iter().less_than(run.place()).descending()
  if span.start > stretch.start
      and copy earlier.next()?.value.run is some(before)
      and (before.owner, before.span.end) == (run.owner, span.start) {
    @remove(before)
    span.start = before.span.start
  }

  if span.end < stretch.end and copy @by_place.get((run.owner, span.end))?.run is some(after) {
    @remove(after)
    span.end = after.span.end
  }

  entry = Entry { run: Run { ..run, span }, merit }
  _ = @by_place.put(entry.run.place(), entry)
  _ = @by_size.put(entry.rank(), entry)
}

pub fn Waiting.remove(edit self, run: Run) {
  entry = @by_place.remove(run.place()) else panic("only a waiting run is removed")
  _ = @by_size.remove(entry.rank())
}

// Returns the best run of each size, from the most merit to the least.
pub fn Waiting.best_of_each_size(self) -> List<Run> {
  var found = List<Entry>(), size = 1
  loop {
    var larger = @by_size.iter().at_least((size, 0, (0, 0)))
    entry = copy larger.next()?.value else break
    found.push(entry)
    size = entry.run.span.size() + 1
  }

  found.sort_by(entry => -entry.merit)
  found.map(entry => entry.run)
}
