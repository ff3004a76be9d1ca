// How a Respondent is written as JSON. Every later release has to read this form.

part of respondent

pub Respondent is Json {
  is_saved = true
  quoted_limit as "limit"
}

// A level has up to 19 digits, which many readers of JSON would round, and the answer would then
// look new. So it's saved as an i128, which goes in quotes. The first release wrote `number`.
data SavedAsked is Json { fingerprint: Text, truth: SavedTruth }
type SavedTruth = choice(Size) | choices(List<Bool>) | number(Level) | level(i128)

pub Asked is StandIn {
  fn stand_in(self) -> SavedAsked {
    truth: SavedTruth = match @truth {
      :choice(at) => :choice(at)
      :choices(ticks) => :choices(ticks)
      :number(level) => :level(level)
    }

    SavedAsked { fingerprint: @fingerprint, truth }
  }

  fn from_stand_in(take saved: SavedAsked) -> Asked? {
    truth: Truth = match saved.truth {
      :choice(at) => :choice(at)
      :choices(ticks) => :choices(ticks)
      :number(level) => :number(level)
      :level(quoted) => :number(try Level.of(quoted))
    }

    Asked { fingerprint: saved.fingerprint, truth }
  }
}
