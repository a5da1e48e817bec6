// Holds one template's waiting matches, oldest first. There may be very many, and a rival's match
// can overlap any of them, so no call here visits those that it leaves alone.

import sorted { SortedMap }
import ./spring { Stretch }

pub type Queue { by_end: SortedMap<Int, Stretch> }
  claim @by_end.is_valid()
  claim every entry in @by_end.entries() { entry.value.start < entry.value.end == entry.key }
  claim every i in 0..@by_end.entries().size {
    every j in 0..i { @by_end.entries()[j].key <= @by_end.entries()[i].value.start }
  }

pub fn Queue.new() -> Queue {
  claim result.items().size == 0

  Queue { by_end: SortedMap.new() }
}

pub fn Queue.count(self) -> Int {
  claim result == @items().size

  @by_end.size
}

pub fn Queue.first(self) -> Stretch? {
  claim identical(result, @items().first())

  @by_end.first()?.value
}

pub fn Queue.last(self) -> Stretch? {
  claim identical(result, @items().last())

  @by_end.last()?.value
}

pub fn Queue.push(edit self, stretch: Stretch) {
  proved require stretch.start < stretch.end
  proved require every queued in @items() { queued.end <= stretch.start }

  claim identical(@items(), old @items() + [stretch])

  _ = @by_end.put(stretch.end, stretch)
}

pub fn Queue.drop_first(edit self) {
  proved require @items().size > 0

  claim identical(@items(), (old @items())[1..])

  _ = @by_end.pop_first()
}

// Drops the stretches that share a sample with start..end.
pub fn Queue.drop_overlapping(edit self, start: Int, end: Int) {
  claim terminates
  claim identical(@items(), apart_from(old @items(), start, end))

  while @first_to_end_after(start) is some(stretch) and stretch.start < end {
    invariant identical(apart_from(@items(), start, end), apart_from(old @items(), start, end))
    decreases @by_end.size

    _ = @by_end.remove(stretch.end)
  }
}

fn Queue.first_to_end_after(self, position: Int) -> Stretch? {
  for entry in @by_end.iter().greater_than(position) { return entry.value }
  none
}

spec fn apart_from(stretches: [Stretch], start: Int, end: Int) -> List<Stretch> {
  stretches.filter(stretch => not stretch.shares_a_sample_with(start, end))
}

pub spec fn Queue.items(self) -> List<Stretch> { @by_end.entries().map(entry => entry.value) }
