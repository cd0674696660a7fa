// Gathers the classes into groups. A group is known here by its first class in the file.
import ./outline { Outline }

pub type Groups {
  pub readonly outline: Outline,
  pub readonly firsts: List<Int>,  // for each class and then each subtotal, its group's first class
}
  claim @firsts.size == @outline.total_row()
  claim every first in @firsts { 0 <= first < @outline.class_count() }

// Two classes are in the same group if they have the same key. Each subtotal counts all of one
// group's classes and no others, and a class has a subtotal unless it's alone in its group.
pub spec fn Groups.are_by(self, keys: [Text]) -> Bool {
  classes = @outline.class_count()
  keys.size == classes
    and are_firsts(@firsts[..classes], keys)
    and (every class in 0..classes {
      every subtotal in 0..@outline.subtotal_count {
        (@outline.subtotal_of[class] == subtotal) == (@firsts[class] == @firsts[classes + subtotal])
      }
    })
    and (every subtotal in 0..@outline.subtotal_count {
      @outline.subtotal_of[@firsts[classes + subtotal]] == subtotal
    })
    and every class in 0..classes {
      (@outline.subtotal_of[class] is not none)
        == any other in 0..classes { other != class and keys[other] == keys[class] }
    }
}

// Each of `firsts` is where the key in its place first appears.
pub spec fn are_firsts(firsts: [Int], keys: [Text]) -> Bool {
  firsts.size == keys.size and every class, first in firsts {
    0 <= first <= class
      and keys[first] == keys[class]
      and every earlier in 0..first { keys[earlier] != keys[class] }
  }
}

pub spec fn Groups.are_separate(self) -> Bool {
  @outline.subtotal_count == 0 and every class, first in @firsts { first == class }
}

// Each class is a group by itself, so there are no subtotals.
pub fn Groups.separate(class_count: Size) -> Groups {
  claim result.are_separate(), result.outline.class_count() == class_count

  Groups {
    outline: Outline.without_subtotals(class_count),
    firsts: List.filled_by(class_count, class => class),
  }
}

pub fn Groups.by(keys: [Text]) -> Groups {
  claim never panics
  claim terminates
  claim result.are_by(keys)

  // `are_by` leaves the subtotals' numbers open, and those may settle a tie between roundings. So
  // this repeats the body, to promise that the numbers too depend only on where each key first
  // appears. That's why `renaming_changes_nothing` holds.
  claim identical(result, Groups.from_firsts(first_appearances(keys)))

  firsts = first_appearances(keys)

  // From here on, a group's first class can stand for its key.
  prove every a in 0..keys.size {
    every b in 0..keys.size { (firsts[a] == firsts[b]) == (keys[a] == keys[b]) }
  }

  Groups.from_firsts(firsts)
}

inline fn Groups.from_firsts(firsts: [Int]) -> Groups {
  proved require every class, first in firsts { 0 <= first <= class and firsts[first] == first }

  // A group gets its subtotal when its second class turns up.
  var subtotaled = List<Int>(), subtotal_by_first = List.filled<Int?>(firsts.size, none)
  for class, first in firsts {
    // The two lists are each other's inverse.
    invariant every subtotal, group in subtotaled {
      0 <= group < firsts.size and firsts[group] == group and subtotal_by_first[group] == subtotal
    }

    invariant every group, item in subtotal_by_first {
      if item is some(subtotal) {
        subtotaled[subtotal] == group
          and any later in 0..class { later != group and firsts[later] == group }
      }
    }

    invariant every earlier in 0..class {
      if firsts[earlier] != earlier { subtotal_by_first[firsts[earlier]] is not none }
    }

    if first != class and subtotal_by_first[first] is none {
      subtotal_by_first[first] = subtotaled.size
      subtotaled.push(first)
    }
  }

  subtotal_of = firsts.map(first => subtotal_by_first[first])
  Groups { outline: Outline(subtotaled.size, subtotal_of), firsts: firsts + subtotaled }
}

// The keys matter only for which of them are equal, so renaming a group can't change a figure.
pub proof fn renaming_changes_nothing(keys: [Text], renamed: [Text]) {
  require keys.size == renamed.size
  require every a in 0..keys.size {
    every b in 0..keys.size { (keys[a] == keys[b]) == (renamed[a] == renamed[b]) }
  }

  claim identical(Groups.by(keys), Groups.by(renamed))
}

fn first_appearances(keys: [Text]) -> List<Int> {
  claim never panics
  claim are_firsts(result, keys)

  var firsts = List<Int>(), first_by_key = Map<Text, Int>()
  for class, key in keys {
    invariant every earlier in 0..class { first_by_key.get(keys[earlier]) == firsts[earlier] }
    invariant every known, first in first_by_key { 0 <= first < class and keys[first] == known }

    firsts.push(first_by_key.get_or_insert(key, class))
  }

  firsts
}

// Each of the outline's rows is listed once, with the Total row last. Groups come in the order of
// their first classes. A group's classes keep their order, and its subtotal follows them.
pub spec fn Groups.are_gathered_in(self, order: [Int]) -> Bool {
  total_row = @outline.total_row()
  order.size == total_row + 1
    and order[total_row] == total_row
    and is_permutation(order[..total_row], range_list(0, total_row))
    and (every at in 0..total_row { 0 <= order[at] < total_row })
    and every at in 1..total_row {
      (above, below) = (order[at - 1], order[at])
      @firsts[above] < @firsts[below] or (@firsts[above] == @firsts[below] and above < below)
    }
}

// The outline's rows, in the order that they're printed.
pub fn Groups.row_order(self) -> List<Int> {
  claim never panics
  claim terminates
  claim @are_gathered_in(result)
  claim if @are_separate() { result == range_list(0, @outline.class_count() + 1) }

  places = List.filled_by(@outline.total_row(), row => (@firsts[row], row))
  spec unsorted = places
  sorted = places.sorted()
  rows = sorted.map(((_, row)) => row)

  // Sorting keeps each row with its group's first class, and loses and repeats none.
  prove every at, row in rows { 0 <= row < unsorted.size and sorted[at] == unsorted[row] }
  prove is_permutation(rows, range_list(0, unsorted.size)) by {
    permutation_map(sorted, unsorted, ((_, row)) => row)
    prove unsorted.map(((_, row)) => row) == range_list(0, unsorted.size)
  }

  rows + [@outline.total_row()]
}
