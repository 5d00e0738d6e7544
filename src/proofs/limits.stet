part of limits

// A verdict doesn't depend on what has been canceled in its figure.
proof fn judged_in_either_form(actual: Ratio?, figure: Fraction?, limit: Limit) {
  require is_figure(actual, figure)
  claim if actual is some(value) and figure is some(exact) {
    satisfies(exact, limit) == satisfies(value.exact(), limit)
  }

  if actual is some(value) and figure is some(exact) {
    ratio.same_number_same_order(value.exact(), exact, limit.bound.exact())
  }
}

// A load is below its limit, at it or above it, just as the feed is to the one that's allowed.
proof fn overloaded_above(verdict: Verdict, load: Ratio, supply: Ratio, allowed: Ratio) {
  spec exact = verdict.limit.bound.exact().times(supply.exact()).over(load.exact())

  require allowed.is_exactly(exact)

  claim every feed: Ratio {
    verdict.overload(load, supply, feed).sign() == feed.exact().minus(allowed.exact()).top.sign()
  } by {
    ratio.same_number_same_order(allowed.exact(), exact, feed.exact())
    prove verdict.overload(load, supply, feed) == -exact.minus(feed.exact()).top
  }
}
