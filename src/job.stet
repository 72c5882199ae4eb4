// What a run makes, and how long each of its exposures is.
import ./plan { GapMs, Plan, burn_ms }
import ./strip { Strip }

// A print's exposure 0 is the base, with its dodges, and the burns follow. A strip has an exposure
// for each patch.
pub type Job = print(Plan) | strip(Strip)

fn planned_ms(plan: Plan, exposure: Size) -> Size {
  require exposure <= plan.burns.size

  // The base comes first, and then each burn, in the plan's order and for its own time.
  claim if exposure == 0 { result == plan.base.ms() }
  claim every index, burn in plan.burns {
    if exposure == index + 1 { result == burn_ms(plan.base.ms(), burn.twelfths) }
  }

  // An area that's burned by one stop ends up with twice the base's light, by two with four times,
  // and so on, whatever else is in the plan.
  claim every index, burn in plan.burns {
    if exposure == index + 1 and burn.twelfths % 12 == 0 {
      plan.base.ms() + result == plan.base.ms() << (burn.twelfths / 12)
    }
  }

  base = plan.base.ms()
  if exposure == 0 { base } else { burn_ms(base, plan.burns[exposure - 1].twelfths) }
}

pub fn Job.exposure_count(self) -> Size {
  match self {
    :print(plan) => plan.burns.size + 1
    :strip(strip) => strip.patches.size
  }
}

pub fn Job.exposure_ms(self, exposure: Size) -> Size {
  require exposure < @exposure_count()

  claim if self is :print(plan) { result == planned_ms(plan, exposure) }
  claim if self is :strip(strip) { result == strip.exposure_ms(exposure) }

  match self {
    :print(plan) => planned_ms(plan, exposure)
    :strip(strip) => strip.exposure_ms(exposure)
  }
}

// A gap adds no exposure, and changes the time of none.
pub proof fn gap_changes_no_exposure(plan: Plan, gap_ms: GapMs, exposure: Size) {
  require exposure <= plan.burns.size

  spec (job, gapped) = (Job.print(plan), Job.print(Plan { ..plan, gap_ms }))
  claim gapped.exposure_count() == job.exposure_count()
  claim gapped.exposure_ms(exposure) == job.exposure_ms(exposure)
}
