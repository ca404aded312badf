// How a group's journals keep up with its patches. None of it is built.
part of patch

// It will follow the journal once this oil has been recovered.
pub spec fn Patch.will_follow(self, journal: Journal, oil: Floats) -> Bool {
  opaque
  every after: Ledger {
    if has_recovered(@ledger, after, oil, @part_volume) {
      journal.accounts_for(after, @part_volume, @area)
    }
  }
}

pub proof fn will_follow_jobs(patch: Patch, journal: Journal, jobs: [Job], oil: Floats) {
  require patch.follows(journal), journal.allows(jobs, oil)
  claim patch.will_follow(journal.after_jobs(jobs, oil), oil)

  prove every after: Ledger {
    if has_recovered(patch.ledger, after, oil, patch.part_volume) {
      journal.after_jobs(jobs, oil).accounts_for(after, patch.part_volume, patch.area)
    }
  } by {
    jobs_account_for_their_oil(
      journal, jobs, oil, patch.ledger, after, patch.part_volume, patch.area,
    )
  }
}

pub spec fn all_follow(patches: [Patch], journals: [Journal]) -> Bool {
  patches.size == journals.size and every at, patch in patches { patch.follows(journals[at]) }
}

pub spec fn new_journals(scenario: Scenario, patches: [Patch]) -> [Journal] {
  patches.map(patch => Journal.new(scenario, patch.part_volume))
}

// Takes the patches as `weather_for_hour` left them.
pub spec fn weathered_journals(
  journals: [Journal],
  patches: [Patch],
  now: [Conditions],
) -> [Journal] {
  require journals.size == patches.size and now.size == patches.size

  range_list(0, patches.size)
    .map(at => journals[at].after_hour(now[at], patches[at].ledger, patches[at].area))
}
