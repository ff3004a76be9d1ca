// Turns a true answer and random tickets into a reply.
//
// Every chance here is a whole number of equally likely tickets, so no rounding of a float can make
// a reply more telling than the declared ratio allows.

part fairness, noise, privacy, proofs/counting

// How many times likelier a report may be under one true answer than under another. It's e^ε in the
// terms of local differential privacy. At 1 a report would say nothing at all.
pub type Ratio = Decimal(3) where it > 1

// The number of Ratio's units in 1.
internal const ratio_scale = 1000

internal const ticket_count = 1 << 62
internal const bytes_per_ticket = 8

// One random draw.
internal type Ticket = Int where 0 <= it < ticket_count

internal type OptionCount = Size where 1 <= it <= 1 << 48

// A way to randomize an answer.
pub type Scheme =
  // Names one option, which is likelier to be the true one ("generalized randomized response").
  | direct
  // Says yes or no to each option ("optimized unary encoding").
  | unary
  // Says yes or no to one option, which is drawn at random.
  | spot_check
  // Names one end of a number's range. The nearer end is the likelier.
  | rounding

// How far a number is along its range, from 0 at the low end to `ticket_count` at the high end.
internal type Level = Int where 0 <= it <= ticket_count

// A true answer, with options given by their positions.
internal type Truth = choice(Size) | choices(List<Bool>) | number(Level)

// The randomized part of a report. There's a case for each scheme.
pub type Reply =
  | direct(Size)
  | unary(List<Bool>)
  | spot_check(option: Size, is_yes: Bool)
  | rounding(is_high: Bool)

// A scheme, with the numbers that it needs for one question.
internal type Mechanism {
  internal readonly scheme: Scheme,
  internal readonly options: OptionCount,
  internal readonly ratio: Ratio,
}
  // Direct is only used for a list that's short beside the ratio, so there are tickets to go
  // around.
  claim if @scheme is :direct { 2 <= @options and @options * ratio_scale <= 6 * @ratio.units }

// Chooses the scheme whose estimates have the smaller variance, added up over all the options. That
// sum doesn't depend on what people answer.
internal fn Mechanism.for_single_choice(options: OptionCount, ratio: Ratio) -> Mechanism {
  require options >= 2
  claim result.options == options and result.ratio == ratio
  claim if is_no_noisier(direct_odds(options, ratio), unary_odds(ratio), options) {
    result.scheme is :direct
  } else {
    result.scheme is :unary
  }

  // With k options and a ratio of r, direct wins when k² + 1 <= 3k + 2rk + r².
  k = i128(options) * ratio_scale
  r = i128(ratio.units)
  is_direct = k * k + ratio_scale * ratio_scale <= 3 * ratio_scale * k + 2 * r * k + r * r
  Mechanism { scheme: if is_direct { :direct } else { :unary }, options, ratio }
}

// Saying something of every option would split the ratio among them, which at any useful level of
// privacy is noisier than spending it all on one.
internal fn Mechanism.for_multiple_choice(options: OptionCount, ratio: Ratio) -> Mechanism {
  Mechanism { scheme: :spot_check, options, ratio }
}

// A number has one option, which is "the high end".
internal fn Mechanism.for_number(ratio: Ratio) -> Mechanism {
  Mechanism { scheme: :rounding, options: 1, ratio }
}

internal fn Mechanism.tickets_needed(self) -> Size {
  match @scheme {
    :direct | :rounding => 1
    :unary => @options
    :spot_check => 2
  }
}

// How many tickets lead to each false statement. It's rounded up, which is toward more privacy.
fn Mechanism.lie_tickets(self) -> Int {
  spec others = if @scheme is :direct { @options - 1 } else { 1 }
  spec honest = ticket_count - others * result

  claim 0 < result < honest
  claim honest * ratio_scale <= @ratio.units * result

  // One ticket fewer would break the ratio, so no noise is wasted.
  claim (honest + others) * ratio_scale > @ratio.units * (result - 1)

  lies = if @scheme is :direct { @options - 1 } else { 1 }
  weight = i128(@ratio.units) + lies * ratio_scale
  Int((i128(ticket_count) * ratio_scale + weight - 1) / weight)
}

// Whether a true answer is of the kind that this mechanism is for.
internal fn Mechanism.accepts(self, truth: Truth) -> Bool {
  match truth {
    :choice(chosen) => @scheme is :direct | :unary and chosen < @options
    :choices(is_chosen) => @scheme is :spot_check and is_chosen.size == @options
    :number(_) => @scheme is :rounding
  }
}

internal fn Mechanism.reply(self, truth: Truth, tickets: [Ticket]) -> Reply {
  require @accepts(truth), tickets.size == @tickets_needed()
  claim every reply: Reply { @gives(truth, tickets, reply) == (reply == result) }

  yes = @yes_tickets()
  match truth {
    :choice(chosen) if @scheme is :direct => {
      // Each option has tickets of its own, and the true one also gets all that are left.
      drawn = tickets[0] / yes.if_false
      :direct(if drawn < @options { drawn } else { chosen })
    }
    :choice(chosen) => :unary(List.filled_by(@options, at => tickets[at] < yes.given(at == chosen)))
    :choices(is_chosen) => {
      drawn = tickets[0] % @options
      :spot_check(option: drawn, is_yes: tickets[1] < yes.given(is_chosen[drawn]))
    }
    :number(level) => :rounding(is_high: tickets[0] < yes.at_level(level))
  }
}

// Makes each ticket from the top 62 bits of the next eight bytes.
internal fn tickets_from(random: [u8], count: Size) -> List<Ticket> {
  require count * bytes_per_ticket <= random.size
  claim result.size == count
  claim every at, ticket in result { ticket == random.load_le64(8 * at) / 4 }

  List.filled_by(count, at => Int(random.load_le64(at * bytes_per_ticket) >> 2))
}

// Whether the reply is one that this mechanism could give.
internal fn Mechanism.could_give(self, reply: Reply) -> Bool {
  match reply {
    :direct(option) => @scheme is :direct and option < @options
    :unary(flags) => @scheme is :unary and flags.size == @options
    :spot_check(option, _) => @scheme is :spot_check and option < @options
    :rounding(_) => @scheme is :rounding
  }
}

// Whether the reply says yes to an option, or none if it doesn't mention it.
internal fn Reply.says(self, option: Size) -> Bool? {
  proved require if self is :unary(flags) { option < flags.size }

  match self {
    :direct(named) => named == option
    :unary(flags) => flags[option]
    :spot_check(drawn, is_yes) => if drawn == option { is_yes } else { none }
    :rounding(is_high) => is_high
  }
}

// How many tickets make a reply say yes to an option, when that's false and when it's true.
internal data YesTickets { if_false: Int, if_true: Int } where 0 < if_false < if_true < ticket_count

// An estimate divides by the gap between the two chances, so a float mustn't round it away.
internal spec fn YesTickets.are_far_apart(self) -> Bool {
  @if_true - @if_false >= ticket_count / 16_384
}

fn YesTickets.given(self, is_true: Bool) -> Int {
  if is_true { @if_true } else { @if_false }
}

// The chance of a yes rises in a straight line, so the rate of yeses tells the numbers' mean.
fn YesTickets.at_level(self, level: Level) -> Int {
  @if_false + Int(i128(@if_true - @if_false) * level / ticket_count)
}

internal fn Mechanism.yes_tickets(self) -> YesTickets {
  // These are the textbook's chances, by which the scheme was chosen, to within a ticket per
  // option.
  claim is_within(1, result.if_false, @odds().if_false, @odds().whole)
  claim is_within(@options, result.if_true, @odds().if_true, @odds().whole)

  claim result.are_far_apart()

  lie = @lie_tickets()
  if_true = match @scheme {
    :direct => ticket_count - (@options - 1) * lie
    :unary => ticket_count / 2
    :spot_check | :rounding => ticket_count - lie
  }

  YesTickets { if_false: lie, if_true }
}
