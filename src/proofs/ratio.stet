part of ratio

pub spec fn are_amounts(terms: [Fraction]) -> Bool {
  every term in terms { term.top >= 0 and term.bottom > 0 }
}

// A sum doesn't depend on what has been canceled in its terms.
pub proof fn sums_agree(ratios: [Ratio], terms: [Fraction], total: Ratio) {
  require ratios.size == terms.size, every i, term in terms { ratios[i].is_exactly(term) }
  require total.is_exactly(exact_sum(ratios.map(ratio => ratio.exact())))
  claim total.is_exactly(exact_sum(terms))

  same_terms_same_sum(ratios.map(ratio => ratio.exact()), terms)
}

spec fn is_same(a: Fraction, b: Fraction) -> Bool {
  a.bottom > 0 and b.bottom > 0 and a.top * b.bottom == b.top * a.bottom
}

proof fn same_terms_same_sum(these: [Fraction], those: [Fraction]) {
  require these.size == those.size, every i, term in these { is_same(term, those[i]) }
  decreases these.size
  claim is_same(exact_sum(these), exact_sum(those))

  if these.size > 0 {
    last = these.size - 1
    same_terms_same_sum(these[..last], those[..last])
    prove is_same(these[last], those[last])
  }
}

pub proof fn sum_is_zero(terms: [Fraction]) {
  require are_amounts(terms)
  decreases terms.size
  claim exact_sum(terms).top >= 0, exact_sum(terms).bottom > 0
  claim (exact_sum(terms).top == 0) == every term in terms { term.top == 0 }

  if terms.size > 0 { sum_is_zero(terms[..terms.size - 1]) }
}

// A sum is at least as large as any one term, and larger unless the others are all 0.
pub proof fn sum_covers_term(terms: [Fraction], at: Int) {
  require are_amounts(terms), 0 <= at < terms.size
  decreases terms.size

  spec others = exact_sum(terms).minus(terms[at])
  claim others.top >= 0
  claim (others.top == 0) == every i, term in terms { i == at or term.top == 0 }

  last = terms.size - 1
  sum_is_zero(terms[..last])
  if at < last {
    sum_covers_term(terms[..last], at)
    before = exact_sum(terms[..last])
    earlier = before.minus(terms[at]).top
    prove others.top
      == earlier * terms[last].bottom + terms[last].top * (before.bottom * terms[at].bottom)
  }
}

// Nor does a quotient depend on what has been canceled.
pub proof fn quotients_agree(part: Ratio, whole: Ratio, top: Fraction, bottom: Fraction) {
  require part.is_exactly(top), whole.is_exactly(bottom)
  claim whole.is_zero() == (bottom.top == 0)
  claim every share: Ratio {
    if share.is_exactly(part.exact().over(whole.exact())) { share.is_exactly(top.over(bottom)) }
  }
}

pub proof fn over_one_in_either_form(ratio: Ratio, value: Fraction) {
  require ratio.is_exactly(value)
  claim (ratio.numerator.value() > ratio.denominator.value()) == (value.top > value.bottom)
}
