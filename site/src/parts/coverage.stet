// Lists each replaced line's jobs, with what's doing each one.

import icons { Icon }
import ../rules/jobs { Job }
import ../rules/plans { Plan }
import ../rules/rewritten_parts { RewrittenPart }
import ./job_chips { JobIcon }

// While there are questions left, a job that nothing does yet is open, and not lost.
pub view Coverage(parts: [RewrittenPart], is_final: Bool) {
  for index, done in parts key index {
    for at, line in done.part.lines key at {
      replacement = done.replacements[at] else continue
      <div class="covered-line">
        <h3>
          {line.text} if not done.part.heading.is_empty() { <small>{done.part.heading}</small> }
        </h3>
        <ul class="bare">
          for job in replacement.task.jobs {
            <JobRow job={job} plan={replacement.plan} is_final={is_final}/>
          }
        </ul>
      </div>
    }
  }
}

view JobRow(job: Job, plan: Plan, is_final: Bool) {
  live is_lost = plan.lost.has(job)

  <li class="job" class.lost={@is_lost and is_final} class.done={not @is_lost}>
    <span><JobIcon job={job}/>{job.label}</span>
    if plan.swap_for(job) is some(swap) {
      <span>{swap.name}<Icon name={icons.check}/></span>
    } else if is_final {
      <span>"lost"<Icon name={icons.x}/></span>
    } else {
      <span>"not yet"</span>
    }
  </li>
}
