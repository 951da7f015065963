// What the cook should expect from the rewritten recipe.

import ./amounts { large_egg }
import ./cupboard { Cupboard }
import ./ingredients { Ingredient }
import ./jobs { Job }
import ./rewrite { RewrittenPart, Tally }
import ./stocktaking { would_restore }
import ./wording { listed }

// A job that nothing does any more, for one line or several. `remedy` is what she could buy to get
// it back.
pub data Loss { originals: List<Text>, job: Job, remedy: List<Ingredient> }

pub fn Loss.title(self) -> Text {
  "Lost: the {@job.noun} from {listed(@originals.map(text => "“{text}”"))}."
}

pub fn losses(parts: [RewrittenPart], cupboard: Cupboard) -> List<Loss> {
  var originals_of = Map<(Job, List<Ingredient>), List<Text>>()
  for done in parts {
    for at, line in done.part.lines {
      replacement = done.replacements[at] else continue
      for job in replacement.plan.lost {
        remedy = would_restore(job, replacement.task, cupboard)
        originals_of.get_or_insert((job, remedy), []).push(line.text)
      }
    }
  }

  originals_of.map((key, originals) => Loss { originals, job: key.0, remedy: key.1 })
}

pub data Score { jobs: Int, covered: Int }

pub fn score(parts: [RewrittenPart]) -> Score {
  replacements = parts.flat_map(done => done.replacements.filter_map(replacement => replacement))
  jobs = replacements.sum(replacement => replacement.task.jobs.size)
  Score { jobs, covered: jobs - replacements.sum(replacement => replacement.plan.lost.size) }
}

// These are the differences apart from lost jobs, each said once.
pub fn differences(parts: [RewrittenPart]) -> List<Text> {
  var said = List<Text>()
  for done in parts {
    effects = done.replacements
      .flat_map(replacement => replacement?.plan.swaps else [])
      .map(swap => swap.effect)
    cautions = done.tallies.map(tally => imbalance(tally, done.part.heading)) + [egg_caution(done)]
    for sentence in effects + cautions {
      if not sentence.is_empty() and not said.has(sentence) { said.push(sentence) }
    }
  }

  said
}

// Balancing can fall short, as when there's no liquid to cut. A tenth is enough to notice.
fn imbalance(tally: Tally, heading: Str) -> Text {
  gap = tally.balanced - tally.original
  if gap.abs() < 5_000 or gap.abs() * 10 < tally.original { return "" }
  sentence = match (tally.substance, gap > 0) {
    (:liquid, true) =>
      "The mixture is wetter than the original, so it may spread more and take longer to cook."
    (:liquid, false) =>
      "The mixture is drier than the original, so add a splash of water if it's stiff."
    (:fat, true) => "There's more fat than in the original, so it will be richer."
    (:fat, false) =>
      "There's less fat than in the original, so it will be less tender, and won't keep as long."
  }

  if heading.is_empty() { sentence } else { "{heading}: {sentence}" }
}

fn egg_caution(done: RewrittenPart) -> Text {
  var volume = 0
  for at, line in done.part.lines {
    if done.replacements[at]?.task.role == :egg_in_batter { volume += line.volume() else 0 }
  }

  if volume <= 3 * large_egg { return "" }
  "With more than three eggs, a batter leans on them for its structure. Try a small batch first."
}
