// Facts about lists, for proofs.

// Picking items and then mapping them is the same as mapping them and then picking.
pub proof fn filters_agree<T: Exact, U: Exact>(
  xs: [T],
  f: fn(T) -> U,
  p: fn(T) -> Bool,
  q: fn(U) -> Bool,
) {
  require every x in xs { p(x) == q(f(x)) }
  claim identical(xs.filter(p).map(f), xs.map(f).filter(q))

  if xs.size > 0 { filters_agree(xs[..xs.size - 1], f, p, q) }
}
