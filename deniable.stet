// Randomizes each person's survey answer before it leaves them, and estimates what the group said.

pub module

// A collector is given reports and tallies by strangers.
must not panic

import ./survey/binomial
import ./survey/estimate
import ./survey/mechanism
import ./survey/question
import ./survey/report
import ./survey/respondent
import ./survey/spending
import ./survey/tally

pub type Ratio = mechanism.Ratio
pub type Scheme = mechanism.Scheme
pub type Reply = mechanism.Reply

pub type Question = question.Question
pub type Kind = question.Kind
pub type Bounds = question.Bounds
pub type Answer = question.Answer
pub type QuestionError = question.QuestionError

pub type Respondent = respondent.Respondent
pub type AnswerError = respondent.AnswerError
pub type LimitError = respondent.LimitError
pub type FormError = respondent.FormError
pub type FormTooLarge = respondent.FormTooLarge
pub type CarryError = respondent.CarryError
pub type Allowance = spending.Allowance
pub type Report = report.Report

pub type Tally = tally.Tally
pub type TallyError = tally.TallyError
pub type WrongKind = tally.WrongKind

pub type Confidence = binomial.Confidence
pub type Estimate = estimate.Estimate
pub type OptionEstimate = estimate.OptionEstimate
