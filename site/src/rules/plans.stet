// Chooses the swaps for one line, combining them where one can't do every job.

import ./cupboard { Cupboard }
import ./jobs { Job }
import ./swaps { Swap }

pub data Plan { swaps: List<Swap>, lost: List<Job> }

pub fn Plan.covers(self, job: Job) -> Bool {
  claim result == any swap in @swaps { swap.jobs.has(job) }

  @swaps.any(swap => swap.jobs.has(job))
}

// The page shows a job as lost just when this is none.
pub fn Plan.swap_for(self, job: Job) -> Swap? {
  claim if result is some(swap) {
    @swaps.has(swap) and swap.jobs.has(job)
  } else {
    not @covers(job)
  }

  @swaps.first_where(swap => swap.jobs.has(job))
}

// Every job is covered by one of the swaps or listed as lost, and none is both.
pub spec fn Plan.accounts_for(self, jobs: [Job]) -> Bool {
  @lost == jobs.filter(job => not @covers(job))
}

// She can make each of its swaps, and the original is replaced once, and not twice over.
pub spec fn Plan.is_made_of(self, options: [Swap], cupboard: Cupboard) -> Bool {
  is_possible = every swap in @swaps { options.has(swap) and cupboard.can_make(swap) }
  is_possible and @swaps.count(swap => swap.rank != :helper) <= 1
}

pub spec fn Plan.is_best_of(self, options: [Swap], jobs: [Job], cupboard: Cupboard) -> Bool {
  // A job isn't given up on if a helper could do it, and no other main swap would lose fewer.
  uses_helpers = every job in @lost { not is_helped(job, options, cupboard) }
  loses_fewest = every swap in options { loses_no_more_than(self, swap, jobs, options, cupboard) }
  @is_made_of(options, cupboard) and uses_helpers and loses_fewest
}

// `options` come best first.
pub fn choose(jobs: [Job], options: [Swap], cupboard: Cupboard) -> Plan {
  claim result.accounts_for(jobs)
  claim result.is_best_of(options, jobs, cupboard)

  var best = completed([], jobs, options, cupboard)
  for at, swap in options {
    invariant every one in best.swaps { options.has(one) and cupboard.can_make(one) }
    invariant best.swaps.count(one => one.rank != :helper) <= 1
    invariant every job in best.lost { not is_helped(job, options, cupboard) }
    invariant every tried in options[..at] {
      loses_no_more_than(best, tried, jobs, options, cupboard)
    }

    if swap.rank == :helper or not cupboard.can_make(swap) { continue }
    plan = completed([swap], jobs, options, cupboard)
    if drawbacks(plan, cupboard) < drawbacks(best, cupboard) { best = plan }
  }

  best
}

// Put from her side: whatever else she might have made with one main swap, she'd lose no less.
pub proof fn no_plan_loses_fewer(
  best: Plan,
  other: Plan,
  jobs: [Job],
  options: [Swap],
  cupboard: Cupboard,
) {
  require best.is_best_of(options, jobs, cupboard) and best.accounts_for(jobs)
  require other.is_made_of(options, cupboard) and other.accounts_for(jobs)
  claim best.lost.size <= other.lost.size

  // What neither its main swap nor any helper does is lost to the other plan too.
  if other.swaps.first_where(swap => swap.rank != :helper) is some(main) {
    prove jobs.count(job => not main.jobs.has(job) and not is_helped(job, options, cupboard))
      <= jobs.count(job => not other.covers(job))
  } else {
    prove every job in jobs { not other.covers(job) or best.covers(job) }
  }
}

spec fn is_helped(job: Job, options: [Swap], cupboard: Cupboard) -> Bool {
  options.any(swap => swap.rank == :helper and cupboard.can_make(swap) and swap.jobs.has(job))
}

spec fn loses_no_more_than(
  plan: Plan,
  main: Swap,
  jobs: [Job],
  options: [Swap],
  cupboard: Cupboard,
) -> Bool {
  if main.rank == :helper or not cupboard.can_make(main) { return true }
  plan.lost.size
    <= jobs.count(job => not main.jobs.has(job) and not is_helped(job, options, cupboard))
}

// Losing a job is worse than making do, and making do is worse than another question.
fn drawbacks(plan: Plan, cupboard: Cupboard) -> (Int, Bool, Int) {
  main = plan.swaps.first_where(swap => swap.rank != :helper) else return (plan.lost.size, true, 1)

  // Each question about a batch counts, so that she isn't asked for a choice that she has filled.
  unasked = cupboard.unasked_in(main)
  (plan.lost.size, main.rank == :makeshift, if main.is_batch { unasked } else { min(unasked, 1) })
}

// Adds a helper for each job that's still undone, trying first those that she's known to have.
fn completed(main: List<Swap>, jobs: [Job], options: [Swap], cupboard: Cupboard) -> Plan {
  claim every swap in result.swaps {
    main.has(swap) or (options.has(swap) and cupboard.can_make(swap))
  }

  claim result.swaps.count(swap => swap.rank != :helper) == main.count(swap => swap.rank != :helper)
  claim every job in result.lost { not is_helped(job, options, cupboard) }
  claim every swap in main {
    result.lost.size
      <= jobs.count(job => not swap.jobs.has(job) and not is_helped(job, options, cupboard))
  }

  helpers = options.filter(swap => swap.rank == :helper and cupboard.can_make(swap))
  var plan = Plan { swaps: main, lost: [] }
  for at, job in jobs {
    invariant every swap in main { plan.swaps.has(swap) }
    invariant every done in jobs[..at] {
      plan.covers(done) or not is_helped(done, options, cupboard)
    }

    if plan.covers(job) { continue }
    able = helpers.filter(swap => swap.jobs.has(job))
    if able.min_by(swap => cupboard.needs_asking(swap)) is some(helper) { plan.swaps.push(helper) }
  }

  Plan { ..plan, lost: jobs.filter(job => not plan.covers(job)) }
}
