// Terms and lemmas for claims that count different things, such as employers.

// Each of the items, once.
pub spec fn distinct<T: Exact>(items: [T]) -> [T] {
  claim every item in items + result { result.count_of(item) == min(items.count_of(item), 1) }

  last = items.last() else return []
  earlier = items[..items.size - 1]
  if earlier.count_of(last) > 0 { distinct(earlier) } else { distinct(earlier) + [last] }
}

pub proof fn distinct_ignores_order<T: Exact>(a: [T], b: [T]) {
  require is_permutation(a, b)
  claim is_permutation(distinct(a), distinct(b))
}

// A list that has the same items, and none twice, is the distinct ones in some order.
pub proof fn has_each_once(once: [Int], items: [Int]) {
  require once.all_distinct(item => item)
  require every item in once + items { once.has(item) == items.has(item) }
  claim is_permutation(once, distinct(items))
}
