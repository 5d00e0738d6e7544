part of ratio

pub spec fn are_amounts(terms: [Fraction]) -> Bool {
  every term in terms { term.top >= 0 and term.bottom > 0 }
}

// A sum doesn't depend on what has been canceled in its terms.
pub proof fn sums_agree(ratios: [Ratio], terms: [Fraction], total: Ratio) {
  require ratios.size == terms.size, every i, term in terms { ratios[i].is_exactly(term) }
  require total.is_exactly(exact_sum(ratios.map(ratio => ratio.exact())))
  claim total.is_exactly(exact_sum(terms))

  same_terms_same_sum(ratios.map(ratio => ratio.exact()), terms)
}

pub spec fn is_same(a: Fraction, b: Fraction) -> Bool {
  a.bottom > 0 and b.bottom > 0 and a.top * b.bottom == b.top * a.bottom
}

proof fn same_terms_same_sum(these: [Fraction], those: [Fraction]) {
  require these.size == those.size, every i, term in these { is_same(term, those[i]) }
  decreases these.size
  claim is_same(exact_sum(these), exact_sum(those))

  if these.size > 0 {
    last = these.size - 1
    same_terms_same_sum(these[..last], those[..last])
    prove is_same(these[last], those[last])
  }
}

pub proof fn sum_is_zero(terms: [Fraction]) {
  require are_amounts(terms)
  decreases terms.size
  claim exact_sum(terms).top >= 0, exact_sum(terms).bottom > 0
  claim (exact_sum(terms).top == 0) == every term in terms { term.top == 0 }

  if terms.size > 0 { sum_is_zero(terms[..terms.size - 1]) }
}

// A sum is at least as large as that of some of its terms, and larger unless the others are all 0.
pub proof fn sum_covers_terms(terms: [Fraction], positions: [Size]) {
  require are_amounts(terms), are_distinct(positions)

  spec others = exact_sum(terms).minus(sum_at(terms, positions))
  claim others.top >= 0
  claim (others.top == 0) == every i, term in terms { is_among(i, positions) or term.top == 0 }

  kept = zeroed_except(terms, positions)
  zeroed_terms_add_nothing(terms, positions)
  smaller_terms_smaller_sum(kept, terms)
  same_number_same_order(exact_sum(kept), sum_at(terms, positions), exact_sum(terms))
}

pub spec fn are_distinct(positions: [Size]) -> Bool {
  every i, at in positions {
    every earlier in positions[..i] { earlier != at }
  }
}

pub spec fn is_among(index: Int, positions: [Size]) -> Bool {
  any at in positions { at == index }
}

spec fn zeroed_except(terms: [Fraction], positions: [Size]) -> [Fraction] {
  range_list(0, terms.size).map(i => Fraction {
    top: if is_among(i, positions) { terms[i].top } else { 0 },
    bottom: terms[i].bottom,
  })
}

proof fn zeroed_terms_add_nothing(terms: [Fraction], positions: [Size]) {
  require are_amounts(terms), are_distinct(positions)
  decreases positions.size
  claim is_same(exact_sum(zeroed_except(terms, positions)), sum_at(terms, positions))

  kept = zeroed_except(terms, positions)
  if positions.last() is some(at) {
    earlier = positions[..positions.size - 1]
    before = zeroed_except(terms, earlier)
    term = terms.get(at) else Fraction { top: 0, bottom: 1 }
    zeroed_terms_add_nothing(terms, earlier)

    // The last position keeps one more term, and changes no other.
    prove every i in 0..terms.size { is_among(i, positions) == (i == at or is_among(i, earlier)) }
    if at < terms.size { one_term_restored(before, kept, at) } else { prove kept == before }

    same_step_same_sum(exact_sum(before), sum_at(terms, earlier), term, exact_sum(kept))
  } else {
    sum_is_zero(kept)
  }
}

// `total` is `start` plus `step`, written over the same bottom as `start`.
spec fn is_raised_by(total: Fraction, start: Fraction, step: Fraction) -> Bool {
  total.bottom == start.bottom and (total.top - start.top) * step.bottom == step.top * start.bottom
}

proof fn same_step_same_sum(start: Fraction, other: Fraction, step: Fraction, total: Fraction) {
  require is_same(start, other), step.bottom > 0, is_raised_by(total, start, step)
  claim is_same(total, other.plus(step))
}

proof fn one_term_restored(these: [Fraction], those: [Fraction], at: Int) {
  require these.size == those.size, 0 <= at < these.size
  require these[at].top == 0, these[at].bottom == those[at].bottom
  require every i, term in these { i == at or term == those[i] }
  decreases these.size
  claim is_raised_by(exact_sum(those), exact_sum(these), those[at])

  last = these.size - 1
  if at < last {
    one_term_restored(these[..last], those[..last], at)
    prove these[last] == those[last]
  }
}

pub spec fn is_part_of(part: Fraction, whole: Fraction) -> Bool {
  part.bottom == whole.bottom and whole.bottom > 0 and part.top <= whole.top
}

pub proof fn smaller_terms_smaller_sum(these: [Fraction], those: [Fraction]) {
  require these.size == those.size, every i, term in these { is_part_of(term, those[i]) }
  decreases these.size
  claim is_part_of(exact_sum(these), exact_sum(those))
  claim (exact_sum(these).top == exact_sum(those).top)
    == every i, term in these { term.top == those[i].top }

  if these.size > 0 {
    last = these.size - 1
    smaller_terms_smaller_sum(these[..last], those[..last])
    parts_add_up(exact_sum(these[..last]), exact_sum(those[..last]), these[last], those[last])
  }
}

proof fn parts_add_up(a: Fraction, whole_a: Fraction, b: Fraction, whole_b: Fraction) {
  require is_part_of(a, whole_a), is_part_of(b, whole_b)
  claim is_part_of(a.plus(b), whole_a.plus(whole_b))
  claim (a.plus(b).top == whole_a.plus(whole_b).top)
    == (a.top == whole_a.top and b.top == whole_b.top)
}

// A comparison doesn't depend on what has been canceled.
pub proof fn same_number_same_order(a: Fraction, b: Fraction, other: Fraction) {
  require is_same(a, b)
  claim a.minus(other).top.sign() == b.minus(other).top.sign()

  prove a.minus(other).top * b.bottom == b.minus(other).top * a.bottom
}

// Nor does a quotient depend on what has been canceled.
pub proof fn quotients_agree(part: Ratio, whole: Ratio, top: Fraction, bottom: Fraction) {
  require part.is_exactly(top), whole.is_exactly(bottom)
  claim whole.is_zero() == (bottom.top == 0)
  claim every share: Ratio {
    if share.is_exactly(part.exact().over(whole.exact())) { share.is_exactly(top.over(bottom)) }
  }
}

// A share is below 1, 1 or above it, as its part is below the whole, equal to it or above it.
pub proof fn shares_agree(part: Ratio, whole: Ratio, top: Fraction, bottom: Fraction) {
  require part.is_exactly(top), whole.is_exactly(bottom)
  claim whole.is_zero() == (bottom.top == 0)
  claim every share: Ratio {
    if share.is_exactly(part.exact().over(whole.exact())) {
      share.is_exactly(top.over(bottom))
        and (share.denominator.value() - share.numerator.value()).sign()
          == bottom.minus(top).top.sign()
    }
  } by {
    // The share is the same number in either form, so it's on the same side of 1.
    quotients_agree(part, whole, top, bottom)
    if share.is_exactly(top.over(bottom)) { over_one_in_either_form(share, top.over(bottom)) }
  }
}

pub proof fn over_one_in_either_form(ratio: Ratio, value: Fraction) {
  require ratio.is_exactly(value)
  claim (ratio.numerator.value() > ratio.denominator.value()) == (value.top > value.bottom)
  claim (ratio.numerator.value() == ratio.denominator.value()) == (value.top == value.bottom)
}

pub proof fn order_is_transitive(low: Ratio, middle: Ratio) {
  require not low.is_above(middle)
  claim every high: Ratio {
    if not middle.is_above(high) { not low.is_above(high) }
  } by {
    gaps_add_up(low.exact(), middle.exact(), high.exact())
  }
}

proof fn gaps_add_up(low: Fraction, middle: Fraction, high: Fraction) {
  require low.bottom > 0, middle.bottom > 0, high.bottom > 0

  spec first = middle.minus(low).top
  spec second = high.minus(middle).top
  claim if first >= 0 and second >= 0 { high.minus(low).top >= 0 }

  prove high.minus(low).top * middle.bottom == first * high.bottom + second * low.bottom
}
