// What stays true as the search goes on, and what each stage leaves behind it.
part of search

// Whether the outcomes are the plan's, and the plan and the mode both fit the allowance.
spec fn Search.is_sound(self, clinic: Office, days: [Luck]) -> Bool {
  @outcomes == score.outcomes(clinic, @plan, days)
    and @allowance.admits(@plan)
    and @mode == Mode.of(@allowance)
}

// Whether this is still the same search, is sound, and has lost no ground.
spec fn Search.follows(self, earlier: Search, clinic: Office, days: [Luck]) -> Bool {
  @allowance == earlier.allowance
    and @is_sound(clinic, days)
    and is_no_worse(clinic, earlier.outcomes, @outcomes)
}

// What's known of a plan once the stage has kept no change to it. A sample settles nothing.
spec fn is_settled(
  clinic: Office,
  days: [Luck],
  allowance: Allowance,
  plan: Template,
  stage: Stage,
) -> Bool {
  match stage {
    :screened(_) | :shortlisted(_) | :exchanges => true
    :in_turn(reach) | :best_first(reach) => if candidates.list(plan, reach) returns changes {
      no_clear_gain_is_left(clinic, days, allowance, plan, changes)
    }
    :put_backs => nobody_could_go_back(clinic, days, allowance, plan)
  }
}

// Whether the search may stop at this plan.
spec fn Search.is_finished(self, clinic: Office, days: [Luck]) -> Bool {
  is_settled(clinic, days, @allowance, @plan, :in_turn(promised_reach(@allowance)))
    and is_settled(clinic, days, @allowance, @plan, :put_backs)
}
