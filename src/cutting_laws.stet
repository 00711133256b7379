// What a mill and a fitter rely on, stated without looking at how a plan is found.
part of cutting

// A piece that's cut out and judged again gets the verdict that the plan gave it.
pub proof fn a_piece_is_judged_as_a_roll(
  standard: Standard,
  roll: Roll,
  rules: CutRules,
  row: Row,
  alone: Roll,
) {
  require row.is_piece(), has_just(alone, roll, row.stretch())

  claim if plan_cuts(standard, roll, rules) returns plan
      and plan.rows.has(row)
      and judge(standard, alone) returns judgement {
    judgement.verdict()
      == if row.use is :approve(_) { Verdict.approve } else { Verdict.separate_rooms }
  }

  a_stretch_is_judged_as_a_roll(standard, roll, row.stretch(), alone)
}

// Whichever pieces of a lot are laid together, their readings are fully approved as one roll.
pub proof fn a_lot_is_approved_together(
  standard: Standard,
  roll: Roll,
  rules: CutRules,
  lot: Lot,
  laid: Roll,
) {
  require every one in laid.readings {
    any same in roll.readings { identical(same, one) }
  }

  claim if plan_cuts(standard, roll, rules) returns plan
      and is_from_lot(laid, plan.rows, lot)
      and judge(standard, laid) returns judgement {
    judgement.verdict() == :approve
  }

  a_verdict_rests_on_pairs(standard, laid)
  if plan_cuts(standard, roll, rules) returns plan and is_from_lot(laid, plan.rows, lot) {
    a_lot_has_only_matches(standard, roll, plan.pieces(), lot, laid)
  }
}

spec fn is_from_lot(laid: Roll, rows: [Row], lot: Lot) -> Bool {
  every one in laid.readings {
    any row in rows { row.use == :approve(lot) and row.stretch().has(one) }
  }
}

// No carpet is sold twice, and none goes missing.
pub proof fn every_meter_is_in_one_row(
  standard: Standard,
  roll: Roll,
  rules: CutRules,
  meters: Meters,
) {
  claim if plan_cuts(standard, roll, rules) returns plan and roll.length is some(length) {
    plan.rows.count(row => row.from <= meters < row.to) == if meters < length { 1 } else { 0 }
  }

  if plan_cuts(standard, roll, rules) returns plan { one_row_has(plan.rows, plan.length(), meters) }
}

// No other way to cut the roll would have left less over.
pub proof fn no_meter_is_wasted(standard: Standard, roll: Roll, rules: CutRules, other: [Stretch]) {
  require is_allowed_set(standard, roll, rules, other)

  claim if plan_cuts(standard, roll, rules) returns plan and roll.length is some(length) {
    plan.totals().left_over.units <= length.units - millimeters(other)
  }
}
