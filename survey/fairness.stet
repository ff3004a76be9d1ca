// States why the estimates aren't biased. Of all the tickets that could be drawn, just as many lead
// to a yes as `yes_tickets` tells the collector, so each person adds their own part to the rate.

part of mechanism

// Whether a draw's reply says anything about an option. The true answer has no part in that, so the
// people who are heard on an option are a fair sample.
internal spec fn Mechanism.mentions(self, tickets: [Int], option: Int) -> Bool {
  @scheme is not :spot_check or (tickets.size > 0 and tickets[0] % @options == option)
}

// The position of the one ticket that decides what's said. It's never the one that `mentions`
// reads.
internal spec fn Mechanism.deciding_ticket(self, option: Int) -> Int {
  match @scheme {
    :direct | :rounding => 0
    :unary => option
    :spot_check => 1
  }
}

// Whether that ticket leads to a yes.
internal spec fn Mechanism.is_yes(self, truth: Truth, option: Int, ticket: Int) -> Bool {
  yes = @yes_tickets()
  match truth {
    :choice(chosen) if @scheme is :direct => option * yes.if_false
        <= ticket
        < (option + 1) * yes.if_false
      or (option == chosen and ticket >= @options * yes.if_false)
    :choice(chosen) => ticket < yes.given(option == chosen)
    :choices(is_chosen) => ticket < yes.given(is_chosen.get(option) == true)
    :number(level) => ticket < yes.at_level(level)
  }
}

// How many of all the tickets do.
internal spec fn Mechanism.yeses(self, truth: Truth, option: Int) -> Int {
  range_list(0, ticket_count).count(ticket => @is_yes(truth, option, ticket))
}

// What a tally hears in a real reply is what those terms say.
internal proof fn reply_is_heard(
  m: Mechanism,
  truth: Truth,
  tickets: [Ticket],
  reply: Reply,
  option: Size,
) {
  require m.accepts(truth), tickets.size == m.tickets_needed(), option < m.options
  require m.gives(truth, tickets, reply)
  claim (reply.says(option) is not none) == m.mentions(tickets, option)
  claim if reply.says(option) is some(said) {
    said == m.is_yes(truth, option, tickets[m.deciding_ticket(option)])
  }
}

internal proof fn count_yeses(m: Mechanism, truth: Truth, option: Size) {
  require m.accepts(truth), option < m.options
  claim m.yeses(truth, option) == match truth {
    :choice(chosen) => m.yes_tickets().given(option == chosen)
    :choices(is_chosen) => m.yes_tickets().given(is_chosen[option])
    :number(level) => m.yes_tickets().at_level(level)
  }

  yes = m.yes_tickets()
  (from, to, tail) = match truth {
    :choice(chosen) if m.scheme is :direct => (
      option * yes.if_false,
      (option + 1) * yes.if_false,
      if option == chosen { m.options * yes.if_false } else { ticket_count },
    )
    :choice(chosen) => (0, yes.given(option == chosen), ticket_count)
    :choices(is_chosen) => (0, yes.given(is_chosen[option]), ticket_count)
    :number(level) => (0, yes.at_level(level), ticket_count)
  }

  count_runs(ticket_count, from, to, tail, ticket => m.is_yes(truth, option, ticket))
}

// Every option is drawn for a spot check by as many tickets as any other, to within one.
internal proof fn spot_checks_are_even(m: Mechanism, option: Size) {
  require m.scheme is :spot_check, option < m.options
  claim ticket_count / m.options
    <= range_list(0, ticket_count).count(ticket => m.mentions([ticket], option))
    <= ticket_count / m.options + 1

  count_remainders(ticket_count, m.options, option, ticket => m.mentions([ticket], option))
}
