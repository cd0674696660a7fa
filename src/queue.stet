// The lines that a search has reached, in the order that it should settle them.
import ./money { Cents }

pub data Entry { cost: Cents, surplus: Cents, line: Int }

pub type Queue { heap: Heap<Entry> }
  claim is_heap(@heap.items(), is_before)

// A tie goes to the line that's shortest of flow, which ends the search early in a table of many
// equal gifts. After that it goes to the first line, so the answer is the same on every run.
fn is_before(a: Entry, b: Entry) -> Bool {
  (a.cost, a.surplus, a.line) < (b.cost, b.surplus, b.line)
}

pub spec fn Queue.entries(self) -> [Entry] { @heap.items() }

pub fn Queue.new() -> Queue {
  claim result.entries().size == 0

  Queue { heap: Heap() }
}

pub fn Queue.push(edit self, entry: Entry) {
  claim never panics
  claim terminates
  claim every other: Entry {
    @entries().has(other) == (other == entry or (old self).entries().has(other))
  }

  @heap.push(entry, is_before)
}

// Takes out the cheapest entry.
pub fn Queue.pop(edit self) -> Entry? {
  claim never panics
  claim terminates
  claim (result is none) == ((old self).entries().size == 0)
  claim if result is some(first) {
    @entries().size < (old self).entries().size
      and (every other in (old self).entries() { first.cost <= other.cost })
      and every other: Entry {
        (old self).entries().has(other) == (other == first or @entries().has(other))
      }
  }

  @heap.pop(is_before)
}
