// Terms and lemmas about lists, for proofs.

pub spec fn has_no_repeats<T: Exact>(items: [T]) -> Bool { items.all_distinct(item => item) }

// The items, once each.
pub spec fn different<T: Exact>(items: [T]) -> [T] {
  claim has_no_repeats(result)
  claim every item in items { result.has(item) }
  claim every item in result { items.has(item) }

  last = items.last() else return []
  earlier = different(items[..items.size - 1])
  if earlier.has(last) { earlier } else { earlier + [last] }
}

pub proof fn same_members_are_a_permutation<T: Exact>(a: [T], b: [T]) {
  require has_no_repeats(a), has_no_repeats(b)
  require every item in a { b.has(item) }, every item in b { a.has(item) }
  claim is_permutation(a, b)
}
