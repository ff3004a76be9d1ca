// The lemmas that count tickets, mostly for `ratio_holds`. A reply puts a separate condition on
// each ticket, so the number of draws that give it is a product, with a factor for each position.

part of mechanism

// How many tickets at this position allow the reply.
spec fn Mechanism.factor(self, truth: Truth, reply: Reply, at: Int) -> Int {
  claim result >= 0

  range_list(0, ticket_count).count(ticket => @ticket_fits(truth, reply, at, ticket))
}

// The product of the factors from this position on.
spec fn Mechanism.factors_from(self, truth: Truth, reply: Reply, from: Int) -> Int {
  decreases @tickets_needed() - from
  claim result >= 0

  if from >= @tickets_needed() { return 1 }
  @factor(truth, reply, from) * @factors_from(truth, reply, from + 1)
}

proof fn ways_multiply(m: Mechanism, truth: Truth, reply: Reply, drawn: [Int], left: Int) {
  require left >= 0, drawn.size + left == m.tickets_needed()
  decreases left
  claim m.ways_after(truth, reply, drawn, left)
    == if m.gives(truth, drawn, reply) { m.factors_from(truth, reply, drawn.size) } else { 0 }

  if left == 0 { return }
  at = drawn.size
  rest = if m.gives(truth, drawn, reply) { m.factors_from(truth, reply, at + 1) } else { 0 }
  prove every ticket in range_list(0, ticket_count) {
    m.ways_after(truth, reply, drawn + [ticket], left - 1)
      == if m.ticket_fits(truth, reply, at, ticket) { rest } else { 0 }
  } by {
    ways_multiply(m, truth, reply, drawn + [ticket], left - 1)
  }

  sum_of_equal_terms(
    range_list(0, ticket_count),
    rest,
    ticket => m.ticket_fits(truth, reply, at, ticket),
    ticket => m.ways_after(truth, reply, drawn + [ticket], left - 1),
  )
}

proof fn sum_of_equal_terms(xs: [Int], term: Int, has_term: fn(Int) -> Bool, f: fn(Int) -> Int) {
  require every x in xs {
    f(x) == if has_term(x) { term } else { 0 }
  }

  claim xs.sum(f) == xs.count(has_term) * term
}

// Counts the numbers below `end` that are in `from..to`, or that are `tail` or more.
proof fn count_runs(end: Int, from: Int, to: Int, tail: Int, is_in: fn(Int) -> Bool) {
  require 0 <= end, 0 <= from <= to <= tail
  require every x in 0..end { is_in(x) == (from <= x < to or tail <= x) }
  decreases end
  claim range_list(0, end).count(is_in) == min(end, to) - min(end, from) + max(end - tail, 0)

  if end > 0 { count_runs(end - 1, from, to, tail, is_in) }
}

// Counts the numbers below `end` that leave this remainder.
proof fn count_remainders(end: Int, divisor: Int, remainder: Int, is_in: fn(Int) -> Bool) {
  require 0 <= end, 0 <= remainder < divisor
  require every x in 0..end { is_in(x) == (x % divisor == remainder) }
  decreases end
  claim range_list(0, end).count(is_in) == end / divisor + Int(remainder < end % divisor)

  if end > 0 { count_remainders(end - 1, divisor, remainder, is_in) }
}

// The factor where a reply says yes exactly if the ticket is below a threshold.
proof fn coin_factor(
  m: Mechanism,
  truth: Truth,
  reply: Reply,
  at: Int,
  threshold: Int,
  is_yes: Bool,
) {
  require 0 <= threshold <= ticket_count
  require every ticket in 0..ticket_count {
    m.ticket_fits(truth, reply, at, ticket) == (is_yes == (ticket < threshold))
  }

  claim m.factor(truth, reply, at) == if is_yes { threshold } else { ticket_count - threshold }

  (from, to) = if is_yes { (0, threshold) } else { (threshold, ticket_count) }
  count_runs(
    ticket_count,
    from,
    to,
    ticket_count,
    ticket => m.ticket_fits(truth, reply, at, ticket),
  )
}

proof fn direct_factor(m: Mechanism, truth: Truth, reply: Reply) {
  require m.scheme is :direct, m.accepts(truth), m.could_give(reply)
  claim m.factor(truth, reply, 0)
    == m.yes_tickets().given(truth is :choice(chosen) and reply == :direct(chosen))

  :choice(chosen) = truth else return
  :direct(named) = reply else return
  lie = m.lie_tickets()
  tail = if named == chosen { m.options * lie } else { ticket_count }
  count_runs(
    ticket_count,
    named * lie,
    named * lie + lie,
    tail,
    ticket => m.ticket_fits(truth, reply, 0, ticket),
  )
}

proof fn direct_ratio(m: Mechanism, a: Truth, b: Truth, reply: Reply) {
  require m.scheme is :direct, m.accepts(a), m.accepts(b), m.could_give(reply)
  claim m.factors_from(a, reply, 0) * ratio_scale <= m.factors_from(b, reply, 0) * m.ratio.units

  yes = m.yes_tickets()

  // A reply has at most the true option's tickets.
  prove m.factors_from(a, reply, 0) == m.factor(a, reply, 0) <= yes.if_true by {
    direct_factor(m, a, reply)
  }

  // It has at least a false option's.
  prove m.factors_from(b, reply, 0) == m.factor(b, reply, 0) >= yes.if_false by {
    // The same count as for a.
    direct_factor(m, b, reply)
  }

  // Those two are within the ratio.
  prove yes.if_true * ratio_scale <= yes.if_false * m.ratio.units

  // More tickets under b only help.
  mul_monotonic(yes.if_false, m.factors_from(b, reply, 0), m.ratio.units)
}

proof fn rounding_ratio(m: Mechanism, a: Truth, b: Truth, reply: Reply) {
  require m.scheme is :rounding, m.accepts(a), m.accepts(b), m.could_give(reply)
  claim m.factors_from(a, reply, 0) * ratio_scale <= m.factors_from(b, reply, 0) * m.ratio.units

  :number(level_a) = a else return
  :number(level_b) = b else return
  :rounding(is_high) = reply else return
  coin_factor(m, a, reply, 0, m.yes_tickets().at_level(level_a), is_high)
  coin_factor(m, b, reply, 0, m.yes_tickets().at_level(level_b), is_high)
  yes = m.yes_tickets()

  // No number gives a reply more tickets than the nearer end of the range does.
  prove m.factors_from(a, reply, 0) == m.factor(a, reply, 0) <= yes.if_true

  // Nor does any give it fewer than the farther end.
  prove m.factors_from(b, reply, 0) == m.factor(b, reply, 0) >= yes.if_false

  // The two ends are within the ratio.
  prove yes.if_true * ratio_scale <= yes.if_false * m.ratio.units

  // More tickets under b only help.
  mul_monotonic(yes.if_false, m.factors_from(b, reply, 0), m.ratio.units)
}

proof fn spot_check_ratio(m: Mechanism, a: Truth, b: Truth, reply: Reply) {
  require m.scheme is :spot_check, m.accepts(a), m.accepts(b), m.could_give(reply)
  claim m.factors_from(a, reply, 0) * ratio_scale <= m.factors_from(b, reply, 0) * m.ratio.units

  :choices(in_a) = a else return
  :choices(in_b) = b else return
  :spot_check(option, is_yes) = reply else return
  count_same(
    range_list(0, ticket_count),
    ticket => m.ticket_fits(a, reply, 0, ticket),
    ticket => m.ticket_fits(b, reply, 0, ticket),
  )
  coin_factor(m, a, reply, 1, m.yes_tickets().given(in_a[option]), is_yes)
  coin_factor(m, b, reply, 1, m.yes_tickets().given(in_b[option]), is_yes)
  prove m.factors_from(a, reply, 1) * ratio_scale <= m.factors_from(b, reply, 1) * m.ratio.units
}

// The factor for an option that isn't the true one.
spec fn Mechanism.usual_factor(self, flags: [Bool], at: Int) -> Int {
  if flags.get(at) == true { @lie_tickets() } else { ticket_count - @lie_tickets() }
}

spec fn Mechanism.usual_factors_from(self, flags: [Bool], from: Int) -> Int {
  decreases @options - from
  claim result >= 0

  if from >= @options {
    1
  } else {
    @usual_factor(flags, from) * @usual_factors_from(flags, from + 1)
  }
}

// The true option's factor is half of the tickets, in place of its usual one.
proof fn unary_factors(m: Mechanism, chosen: Size, flags: List<Bool>, from: Int) {
  require m.scheme is :unary, chosen < m.options, flags.size == m.options, 0 <= from
  decreases m.options - from
  claim if from > chosen {
    m.factors_from(:choice(chosen), :unary(flags), from) == m.usual_factors_from(flags, from)
  } else {
    m.factors_from(:choice(chosen), :unary(flags), from) * m.usual_factor(flags, chosen)
      == m.usual_factors_from(flags, from) * (ticket_count / 2)
  }

  if from >= m.options { return }
  unary_factors(m, chosen, flags, from + 1)
  coin_factor(
    m,
    :choice(chosen),
    :unary(flags),
    from,
    m.yes_tickets().given(from == chosen),
    flags[from],
  )
}

proof fn unary_ratio(m: Mechanism, a: Truth, b: Truth, reply: Reply) {
  require m.scheme is :unary, m.accepts(a), m.accepts(b), m.could_give(reply)
  claim m.factors_from(a, reply, 0) * ratio_scale <= m.factors_from(b, reply, 0) * m.ratio.units

  :choice(chosen_a) = a else return
  :choice(chosen_b) = b else return
  :unary(flags) = reply else return
  unary_factors(m, chosen_a, flags, 0)
  unary_factors(m, chosen_b, flags, 0)
  ratio_flips(
    m.factors_from(a, reply, 0),
    m.factors_from(b, reply, 0),
    m.usual_factor(flags, chosen_a),
    m.usual_factor(flags, chosen_b),
    m.ratio.units,
  )
}

// If two products are equal, the ratio of their first factors is that of the second ones, reversed.
proof fn ratio_flips(a: Int, b: Int, by_a: Int, by_b: Int, units: Int) {
  require a * by_a == b * by_b, b >= 0, by_a > 0, by_b * ratio_scale <= by_a * units
  claim a * ratio_scale <= b * units
}
