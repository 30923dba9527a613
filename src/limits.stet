// The limits on the values that a request may send, and the words of their refusals.
//
// A stored type, such as Pay or Method, says only what a row can hold. That has to take in older
// rows, so it may be more than can be sent. A request is read as a `New` type from here, and
// `State.rules` holds whatever it stores to the same tests. The few limits that bind stored rows
// too are with their types: Code, Name and `max_levels` in hierarchy.stet, and Percent in
// methods.stet.
import error
import json { Json }
import ./hierarchy { Name }
import ./methods { EmployerCount, Method, Percent, Share }
import ./pay { Amount, Dollars, Pay, Period }

// With its index entries, a full batch of advertisements is 10,000 rows, and other writers wait for
// them all.
pub type Batch<T> = List<T> where it.size <= 2_000, "can have at most 2,000 items"

pub type PageSize = Int where 1 <= it <= 1_000
pub type Year = Int where 1 <= it <= 9_999

// An advertisement's id has to be able to stand in a path.
pub type Id = Text where is_id(it), "must be 1 to 64 letters, digits, hyphens or underscores"

fn is_id(text: Str) -> Bool {
  1 <= text.size <= 64
    and text.bytes.all(byte => byte is 'a'..='z' | 'A'..='Z' | '0'..='9' | '-' | '_')
}

// A node's name, or an edition's title.
pub type NewName = Name where has_no_controls(it), "can't have control characters"

pub fn has_no_controls(text: Str) -> Bool {
  not text.chars.any(char => char is '\u{0}'..='\u{1f}' | '\u{7f}'..='\u{9f}')
}

// Whether the amount, for a whole year and unrounded, is within the limits on pay.
pub fn is_plausible(amount: Amount, per: Period) -> Bool {
  10_000 <= amount * per.in_year <= 2_000_000
}

pub const implausible = "must come to between $10,000 and $2,000,000 a year"

pub fn has_plausible_ends(pay: Pay) -> Bool {
  is_plausible(pay.from, pay.per) and is_plausible(pay.to else pay.from, pay.per)
}

// Pay that may be loaded never counts as an impossible salary.
claim every pay: Pay {
  if has_plausible_ends(pay) { 10_000 <= pay.salary() <= 2_000_000 }
}

// Its ends still have to pass `is_plausible`. The route asks that, so that it can name the end.
pub data NewPay is Json { from: NewAmount, to: NewAmount? = none, per: Period }
  where from <= (to else from), "can't have a `to` that's below its `from`"

pub fn NewPay.stored(self) -> Pay { Pay { from: @from, to: @to, per: @per } }

// An amount that no row could hold is refused as it's read. The JSON reader refuses one that won't
// fit in Dollars before any `where` sees it, and its refusal can be told only by its words. So this
// has the same words, and `with_pay_limits` replaces them for both.
type NewAmount = Dollars where Amount.of(it) is not none, "is out of range"

// For a refusal of a body whose only numbers are pay.
pub fn with_pay_limits(take refusal: error.Error) -> error.Error {
  if refusal.reason != "is out of range" { return refusal }
  error.with_field(error.bad_request(implausible), error.field_of(refusal))
}

// Whether a new draft's method holds each employer's weight down far enough.
pub fn limits_weight(method: Method) -> Bool {
  is_strict_enough(method.min_employers, method.max_share_percent)
}

fn is_strict_enough(min_employers: Int, max_share_percent: Int) -> Bool {
  min_employers >= 3 and max_share_percent <= 50
}

// A number that no guide could hold is refused by its own field, and one that only an older guide
// could is refused with the method as a whole. Either way, the advice is what may be sent.
pub data NewMethod is Json {
  min_employers: Int where EmployerCount.of(it) is not none, "must be 3 to 10000" =
    Method {}.min_employers,
  max_share_percent: Int where Share.of(it) is not none, "must be 1 to 50" =
    Method {}.max_share_percent,
  max_margin_percent: Percent? = none,
  max_change_margin_percent: Percent? = none,
}
  where min_employers * max_share_percent >= 100,
    "needs min_employers times max_share_percent to be at least 100",
    is_strict_enough(min_employers, max_share_percent),
    "needs min_employers of at least 3, and max_share_percent of at most 50"

pub fn NewMethod.stored(self) -> Method {
  claim result.min_employers == @min_employers and result.max_share_percent == @max_share_percent
  claim result.max_margin_percent == @max_margin_percent
    and result.max_change_margin_percent == @max_change_margin_percent

  Method {
    min_employers: @min_employers,
    max_share_percent: @max_share_percent,
    max_margin_percent: @max_margin_percent,
    max_change_margin_percent: @max_change_margin_percent,
  }
}
