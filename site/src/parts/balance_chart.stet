// Bars that compare a part's liquid and fat before the swaps, after them, and after balancing.

import ../rules/measures { Units }
import ../rules/rewritten_parts { RewrittenPart }
import ../rules/wording { adjustment_words }

pub view BalanceChart(done: RewrittenPart, units: Units) {
  <div class="balance">
    if not done.part.heading.is_empty() { <h3>{done.part.heading}</h3> }
    for tally in done.tallies key tally.substance {
      longest = max(tally.original, max(tally.swapped, tally.balanced))
      if longest == 0 { continue }
      <figure class="tally is-{tally.substance.name}">
        <figcaption>
          <strong>{tally.substance.label}</strong>
          <span>
            {
              if tally.adjustment is some(change) {
                adjustment_words(change, units)
              } else {
                "Not adjusted"
              }
            }
          </span>
        </figcaption>
        <Bar label="Original" amount={tally.original} longest={longest} is_faint={true}/>
        if tally.adjustment is not none {
          <Bar label="Swapped" amount={tally.swapped} longest={longest} is_faint={true}/>
        }
        <Bar label="New recipe" amount={tally.balanced} longest={longest}/>
      </figure>
    }
  </div>
}

view Bar(label: Str, amount: Int, longest: Int, is_faint: Bool = false) {
  <div class="bar" class.faint={is_faint}>
    <span>{label}</span>
    <div class="track"><div class="fill" style.width="{amount * 100 / longest}%"></div></div>
    <span class="number">"{(amount + 500) / 1000} g"</span>
  </div>
}
