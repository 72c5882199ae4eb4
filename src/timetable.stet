// When each dodge and gap is due. The dodges begin with the base exposure, and follow in the plan's
// order, with a gap between each and the next.
import ./plan { Plan, dodge_ms }

// The dodge at `index` of the plan, and how much longer its area has to be shaded. In the gap
// before that dodge, nothing is shaded yet, and `left_ms` is what's left of the gap.
pub data Shading { index: Size, left_ms: Size, is_gap: Bool = false }

// How long the first `count` dodges take, without their gaps.
spec fn dodging_ms(plan: Plan, count: Int) -> Int {
  plan.dodges[..count].sum(dodge => dodge_ms(plan.base.ms(), dodge.twelfths))
}

// When a dodge begins, from the start of the base. Each one before it has a gap after it.
spec fn dodge_start_ms(plan: Plan, index: Int) -> Int {
  dodging_ms(plan, index) + index * plan.gap_ms
}

spec fn dodge_end_ms(plan: Plan, index: Int) -> Int {
  dodging_ms(plan, index + 1) + index * plan.gap_ms
}

pub spec fn last_end_ms(plan: Plan) -> Int {
  if plan.dodges.is_empty() { 0 } else { dodge_end_ms(plan, plan.dodges.size - 1) }
}

// Returns what's due once the paper has had this much of the base exposure.
pub fn due_at(plan: Plan, given_ms: Size) -> Shading? {
  proved require last_end_ms(plan) <= plan.base.ms()

  claim (result is not none) == (given_ms < last_end_ms(plan))
  claim if result is some(due) {
    due.index < plan.dodges.size
      and due.left_ms > 0
      and if due.is_gap {
        due.index > 0
          and dodge_end_ms(plan, due.index - 1) <= given_ms
          and due.left_ms == dodge_start_ms(plan, due.index) - given_ms
      } else {
        dodge_start_ms(plan, due.index) <= given_ms
          and due.left_ms == dodge_end_ms(plan, due.index) - given_ms
      }
  }

  // Whatever the gap, each area is shaded for the whole of its own time, and that's over before the
  // lamp goes off.
  claim every index, dodge in plan.dodges {
    start = dodge_start_ms(plan, index)
    end = start + dodge_ms(plan.base.ms(), dodge.twelfths)
    end <= plan.base.ms()
      and (result is some(due) and due.index == index and not due.is_gap)
        == (start <= given_ms < end)
  }

  // With a gap of 0, each dodge begins the moment that the one before it ends.
  claim if plan.gap_ms == 0 and result is some(due) {
    not due.is_gap
      and dodging_ms(plan, due.index) <= given_ms
      and due.left_ms == dodging_ms(plan, due.index + 1) - given_ms
  }

  var end_ms = 0
  for index, dodge in plan.dodges {
    invariant end_ms == if index == 0 { 0 } else { dodge_end_ms(plan, index - 1) }

    if index > 0 { end_ms += plan.gap_ms }
    if given_ms < end_ms {
      return Shading { index, left_ms: end_ms - given_ms, is_gap: true }
    }

    end_ms += dodge_ms(plan.base.ms(), dodge.twelfths)
    if given_ms < end_ms { return Shading { index, left_ms: end_ms - given_ms } }
  }

  none
}
