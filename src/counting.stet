// Terms and lemmas for claims that count different things, such as employers.

// Each of the items, once.
pub spec fn distinct<T: Exact>(items: [T]) -> [T] {
  claim every item in items + result { result.count_of(item) == min(items.count_of(item), 1) }

  last = items.last() else return []
  earlier = items[..items.size - 1]
  if earlier.count_of(last) > 0 { distinct(earlier) } else { distinct(earlier) + [last] }
}

pub proof fn distinct_ignores_order<T: Exact>(a: [T], b: [T]) {
  require is_permutation(a, b)
  claim is_permutation(distinct(a), distinct(b))
}

// A list that has the same items, and none twice, is the distinct ones in some order.
pub proof fn has_each_once(once: [Int], items: [Int]) {
  require once.all_distinct(item => item)
  require every item in once + items { once.has(item) == items.has(item) }
  claim is_permutation(once, distinct(items))
}

// The total, if no item counts more than `cap` times.
pub spec fn capped_size<T: Exact>(items: [T], cap: Int) -> Int {
  distinct(items).sum(item => min(items.count_of(item), cap))
}

// Whether one list is the other with new names for its items, such as numbers in place of codes.
pub spec fn is_renaming<A: Exact, B: Exact>(a: [A], b: [B]) -> Bool {
  a.size == b.size and every i in 0..a.size {
    every j in 0..a.size { identical(a[i], a[j]) == identical(b[i], b[j]) }
  }
}

pub proof fn counts_ignore_names<A: Exact, B: Exact>(a: [A], b: [B], cap: Int) {
  require is_renaming(a, b)
  claim distinct(a).size == distinct(b).size and capped_size(a, cap) == capped_size(b, cap)

  same_sum(a, b, a.size, item => min(a.count_of(item), cap), item => min(b.count_of(item), cap))
}

proof fn same_sum<A: Exact, B: Exact>(a: [A], b: [B], end: Int, f: fn(A) -> Int, g: fn(B) -> Int) {
  require is_renaming(a, b), 0 <= end <= a.size, every i in 0..a.size { f(a[i]) == g(b[i]) }
  claim distinct(a[..end]).size == distinct(b[..end]).size
  claim distinct(a[..end]).sum(f) == distinct(b[..end]).sum(g)

  if end > 0 { same_sum(a, b, end - 1, f, g) }
}
