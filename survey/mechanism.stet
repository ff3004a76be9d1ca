// Turns a true answer and random tickets into a reply.
//
// Every chance here is a whole number of equally likely tickets, so no rounding of a float can make
// a reply more telling than the declared ratio allows.

// How many times likelier a report may be under one true answer than under another. It's e^ε in the
// terms of local differential privacy. At 1 a report would say nothing at all.
pub type Ratio = Decimal(3) where it > 1

// The number of Ratio's units in 1.
const ratio_scale = 1000

internal const ticket_count = 1 << 62
internal const bytes_per_ticket = 8

// One random draw.
internal type Ticket = Int where 0 <= it < ticket_count

internal type OptionCount = Size where 2 <= it <= 1 << 48

// A way to randomize an answer.
pub type Scheme =
  // Names one option, which is likelier to be the true one ("generalized randomized response").
  | direct
  // Says yes or no to each option ("optimized unary encoding").
  | unary

// A true answer, with options given by their positions.
internal type Truth = choice(Size)

// The randomized part of a report. There's a case for each scheme.
pub type Reply = direct(Size) | unary(List<Bool>)

// A scheme, with the numbers that it needs for one question.
internal data Mechanism { scheme: Scheme, options: OptionCount, ratio: Ratio }

// Chooses the scheme whose estimates have the smaller variance, added up over all the options. That
// sum doesn't depend on what people answer.
internal fn Mechanism.for_single_choice(options: OptionCount, ratio: Ratio) -> Mechanism {
  // With k options and a ratio of r, direct wins when k² + 1 <= 3k + 2rk + r².
  k = i128(options) * ratio_scale
  r = i128(ratio.units)
  is_direct = k * k + ratio_scale * ratio_scale <= 3 * ratio_scale * k + 2 * r * k + r * r
  Mechanism { scheme: if is_direct { :direct } else { :unary }, options, ratio }
}

internal fn Mechanism.tickets_needed(self) -> Size {
  match @scheme {
    :direct => 1
    :unary => @options
  }
}

// How many tickets lead to each false statement. It's rounded up, which is toward more privacy.
fn Mechanism.lie_tickets(self) -> Int {
  lies = if @scheme is :direct { @options - 1 } else { 1 }
  weight = i128(@ratio.units) + lies * ratio_scale
  Int((i128(ticket_count) * ratio_scale + weight - 1) / weight)
}

internal fn Mechanism.reply(self, truth: Truth, tickets: [Ticket]) -> Reply {
  require tickets.size == @tickets_needed()

  lie = @lie_tickets()
  :choice(chosen) = truth
  match @scheme {
    :direct => {
      // Each option has `lie` tickets of its own, and the true one also gets all that are left.
      drawn = tickets[0] / lie
      :direct(if drawn < @options { drawn } else { chosen })
    }
    :unary => :unary(List.filled_by(@options, option => {
      tickets[option] < if option == chosen { ticket_count / 2 } else { lie }
    }))
  }
}

// Makes each ticket from the top 62 bits of the next eight bytes.
internal fn tickets_from(random: [u8], count: Size) -> List<Ticket> {
  require count * bytes_per_ticket <= random.size

  List.filled_by(count, at => Int(random.load_le64(at * bytes_per_ticket) >> 2))
}

// Whether the reply is one that this mechanism could give.
internal fn Mechanism.could_give(self, reply: Reply) -> Bool {
  match reply {
    :direct(option) => @scheme is :direct and option < @options
    :unary(flags) => @scheme is :unary and flags.size == @options
  }
}

// Whether the reply says yes to an option.
internal fn Reply.says(self, option: Size) -> Bool {
  match self {
    :direct(named) => named == option
    :unary(flags) => flags[option]
  }
}

// How many tickets make a reply say yes to an option, when that's false and when it's true.
internal data YesTickets { if_false: Int, if_true: Int }

internal fn Mechanism.yes_tickets(self) -> YesTickets {
  lie = @lie_tickets()
  if_true = match @scheme {
    :direct => ticket_count - (@options - 1) * lie
    :unary => ticket_count / 2
  }

  YesTickets { if_false: lie, if_true }
}
