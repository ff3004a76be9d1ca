// States the privacy guarantee, by counting the draws of tickets that lead to each reply. Every
// draw is equally likely, so a ratio of counts is a ratio of chances.

part of mechanism

// Whether the ticket at this position is one that lets a true answer lead to the reply.
internal spec fn Mechanism.ticket_fits(
  self,
  truth: Truth,
  reply: Reply,
  at: Int,
  ticket: Int,
) -> Bool {
  yes = @yes_tickets()
  match (truth, reply) {
    (:choice(chosen), :direct(named)) => named
      == if ticket < @options * yes.if_false { ticket / yes.if_false } else { chosen }
    (:choice(chosen), :unary(flags)) => flags.get(at) == (ticket < yes.given(at == chosen))
    (:choices(is_chosen), :spot_check(option, is_yes)) => if at == 0 {
      option == ticket % @options
    } else {
      is_yes == (ticket < yes.given(is_chosen.get(option) == true))
    }
    (:number(level), :rounding(is_high)) => is_high == (ticket < yes.at_level(level))
    else => false
  }
}

// Whether these tickets turn a true answer into the reply. `Mechanism.reply` claims that this is
// true of what it returns, and of nothing else.
internal spec fn Mechanism.gives(self, truth: Truth, tickets: [Int], reply: Reply) -> Bool {
  @could_give(reply) and every at, ticket in tickets { @ticket_fits(truth, reply, at, ticket) }
}

// How many of all the possible draws give the reply.
internal spec fn Mechanism.ways(self, truth: Truth, reply: Reply) -> Int {
  @ways_after(truth, reply, [], @tickets_needed())
}

// The same, when some tickets have been drawn and `left` more are to come.
internal spec fn Mechanism.ways_after(
  self,
  truth: Truth,
  reply: Reply,
  drawn: [Int],
  left: Int,
) -> Int {
  decreases left

  if left <= 0 { return Int(@gives(truth, drawn, reply)) }
  range_list(0, ticket_count).sum(ticket => @ways_after(truth, reply, drawn + [ticket], left - 1))
}

// No reply is likelier under one true answer than under another by more than the ratio.
internal proof fn ratio_holds(mechanism: Mechanism, a: Truth, b: Truth, reply: Reply) {
  require mechanism.accepts(a), mechanism.accepts(b)
  claim mechanism.ways(a, reply) * ratio_scale <= mechanism.ways(b, reply) * mechanism.ratio.units

  // Under each answer, the count is a product with a factor for each ticket.
  ways_multiply(mechanism, a, reply, [], mechanism.tickets_needed())

  // The two products are then compared, scheme by scheme.
  ways_multiply(mechanism, b, reply, [], mechanism.tickets_needed())
  if not mechanism.could_give(reply) { return }
  match mechanism.scheme {
    :direct => direct_ratio(mechanism, a, b, reply)
    :unary => unary_ratio(mechanism, a, b, reply)
    :spot_check => spot_check_ratio(mechanism, a, b, reply)
    :rounding => rounding_ratio(mechanism, a, b, reply)
  }
}
