// Facts about lists, for proofs.

// Picking items and then mapping them is the same as mapping them and then picking.
pub proof fn filters_agree<T: Exact, U: Exact>(
  xs: [T],
  f: fn(T) -> U,
  p: fn(T) -> Bool,
  q: fn(U) -> Bool,
) {
  require every x in xs { p(x) == q(f(x)) }
  claim identical(xs.filter(p).map(f), xs.map(f).filter(q))

  if xs.size > 0 { filters_agree(xs[..xs.size - 1], f, p, q) }
}

// Two lists that have the same items, once each, are as long as each other.
pub proof fn same_size<T: Exact>(xs: [T], ys: [T]) {
  require xs.all_distinct(it => it) and ys.all_distinct(it => it)
  require (every x in xs { ys.has(x) }) and every y in ys { xs.has(y) }
  claim xs.size == ys.size

  pigeonhole(xs, it => it, ys)
  pigeonhole(ys, it => it, xs)
}
