// What a buyer will accept.
import json { Json }
import ./difference { Amount, Formula }

// The cases run from best to worst.
pub table Verdict | words: Str {
  approve         | "approve"
  separate_rooms  | "approve for separate rooms"
  redye           | "redye"
}

// A verdict under which carpet can be sold.
pub type Grade = Verdict where it != :redye

pub type Limit = Amount where it >= 0

// A constructor's refusals, in the words that a buyer's file gets for the same fault.
//
// The JSON reader makes the first two from `Limit`, and takes the other three from the `where`
// clauses of `Tolerance` and `Buyer`. Those three have to be typed twice: Stet allows only a plain
// string literal as a `where` clause's message, and a constructor can't ask for it. A test in
// buyer.tests checks that a file and a caller get the same words.
pub table BuyerError      | message: Str {
  negative_approve        | `"approve": must be at least 0`
  negative_separate_rooms | `"separate_rooms": must be at least 0`
  limits_out_of_order     | "has a separate_rooms limit below its approve limit"
  no_lamps                | "must require at least one lamp"
  lamp_twice              | "names a lamp twice"
}

pub BuyerError is Shown {
  fn text(self) -> Text { @message }
}

// The largest difference that still gets each verdict.
pub data Tolerance { approve: Limit, separate_rooms: Limit? = none }
  where approve <= (separate_rooms else approve),
    "has a separate_rooms limit below its approve limit"

pub fn Tolerance.new(approve: Amount, separate_rooms: Amount? = none) -> Tolerance
    fails BuyerError {
  claim never panics
  claim succeeds == (0 <= approve <= (separate_rooms else approve))
  claim if succeeds {
    result.approve == approve and result.separate_rooms == separate_rooms
  }

  if approve < 0 { fail :negative_approve }
  wider = separate_rooms else return Tolerance { approve }
  if wider < 0 { fail :negative_separate_rooms }
  if wider < approve { fail :limits_out_of_order }
  Tolerance { approve, separate_rooms: Limit(wider) }
}

pub fn Tolerance.verdict(self, total: Amount) -> Verdict {
  if total <= @approve { return :approve }
  if @separate_rooms is some(limit) and total <= limit { :separate_rooms } else { :redye }
}

// Whether a difference gets this grade or a better one.
pub fn Tolerance.allows(self, total: Amount, grade: Grade) -> Bool {
  verdict = @verdict(total)
  verdict == :approve or verdict == grade
}

// A lamp under which the buyer wants the roll judged. `across_roll` is between any two readings.
pub data Requirement { lamp: Text, from_master: Tolerance, across_roll: Tolerance }

// With no lamps, any roll would pass. A lamp that's named twice is probably a slip for another,
// which would then go unchecked.
pub data Buyer { formula: Formula, requirements: List<Requirement> }
  where requirements.size > 0, "must require at least one lamp",
    has_distinct_lamps(requirements), "names a lamp twice"

Buyer is Json

pub fn Buyer.new(formula: Formula, requirements: [Requirement]) -> Buyer fails BuyerError {
  claim never panics
  claim succeeds == (requirements.size > 0 and has_distinct_lamps(requirements))
  claim if succeeds {
    result.formula == formula and result.requirements == requirements
  }

  if requirements.is_empty() { fail :no_lamps }
  if not has_distinct_lamps(requirements) { fail :lamp_twice }
  Buyer { formula, requirements }
}

// An unknown field is refused, since a misspelled limit would otherwise go unnoticed.
pub fn read_buyer(text: Str) -> Buyer { json.decode_strict<Buyer>(text) }

fn has_distinct_lamps(requirements: [Requirement]) -> Bool {
  claim result == every i in 0..requirements.size {
    every j in 0..i { requirements[i].lamp != requirements[j].lamp }
  }

  requirements.all(one => requirements.count(other => other.lamp == one.lamp) == 1)
}
