// Lemmas about any sum, which know nothing of tables.

pub proof fn sum_of_one_term(count: Int, at: Int, term: fn(Int) -> Int) {
  require every other in 0..count { other == at or term(other) == 0 }
  claim range_list(0, count).sum(term) == if 0 <= at < count { term(at) } else { 0 }
  decreases count

  if count > 0 { sum_of_one_term(count - 1, at, term) }
}

pub proof fn sum_of_two_terms(count: Int, first: Int, second: Int, term: fn(Int) -> Int) {
  require 0 <= first < second < count
  require every other in 0..count { other == first or other == second or term(other) == 0 }
  claim range_list(0, count).sum(term) == term(first) + term(second)
  decreases count

  if count - 1 == second {
    sum_of_one_term(second, first, term)
  } else {
    sum_of_two_terms(count - 1, first, second, term)
  }
}

pub proof fn sum_of_multiples(count: Int, term: fn(Int) -> Int, unit: Int) {
  require unit > 0, every at in 0..count { term(at) % unit == 0 }
  claim range_list(0, count).sum(term) % unit == 0
  decreases count

  if count > 0 { sum_of_multiples(count - 1, term, unit) }
}

pub proof fn no_term_is_negative(count: Int, term: fn(Int) -> Int) {
  require every at in 0..count { term(at) >= 0 }
  claim range_list(0, count).sum(term) >= 0
  claim every at in 0..count { term(at) <= range_list(0, count).sum(term) }
  decreases count

  if count > 0 { no_term_is_negative(count - 1, term) }
}

pub spec fn if_last(at: Int, count: Int, amount: Int) -> Int {
  if at == count - 1 { amount } else { 0 }
}

// No term is positive but the last, which is at most `slack`.
pub proof fn sum_within_slack(count: Int, slack: Int, term: fn(Int) -> Int) {
  require slack >= 0, every at in 0..count { term(at) <= if_last(at, count, slack) }
  claim range_list(0, count).sum(term) <= slack
}

// A sum overflows if any of its running totals does.
pub proof fn partial_sums_are_bounded<T: Exact>(items: [T], term: fn(T) -> Int, limit: Int) {
  require every item in items { -limit <= term(item) <= limit }
  claim every count in 0..=items.size {
    -count * limit <= items[..count].sum(term) <= count * limit
  }
}
