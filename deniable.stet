// Randomizes each person's survey answer before it leaves them, and estimates what the group said.

pub module

import ./survey/mechanism

pub type Ratio = mechanism.Ratio
pub type Scheme = mechanism.Scheme
pub type Reply = mechanism.Reply
