// What the cook should expect from the rewritten recipe.

import ./amounts { large_egg }
import ./cupboard { Cupboard }
import ./foods { Food }
import ./ingredients { Ingredient }
import ./jobs { Job }
import ./rewritten_parts { RewrittenPart, Tally }
import ./stocktaking { would_restore }
import ./sugar { Sweetness }
import ./wording { labels, listed, none_of }

// A job that nothing does any more, for one line or several. `remedy` is what she could buy to get
// it back.
pub data Loss {
  originals: List<Text>,
  job: Job,
  remedy: List<Ingredient>,
  is_ready_made: Bool = false,
}

pub fn Loss.title(self) -> Text {
  "Lost: the {@job.noun} from {listed(@originals.map(text => "“{text}”"))}."
}

// This is empty if nothing would get the job back.
pub fn Loss.remedy_words(self, avoided: [Food]) -> Text {
  if not @remedy.is_empty() { return "With {labels(@remedy)}, you'd get it back." }
  if @is_ready_made {
    "With one whose label shows {none_of(avoided)}, you'd get it back."
  } else {
    ""
  }
}

pub fn losses(parts: [RewrittenPart], cupboard: Cupboard) -> List<Loss> {
  // Every lost job is listed with its line.
  claim every done in parts {
    every at, line in done.part.lines {
      every job in lost_by(done, at) {
        any loss in result { loss.job == job and loss.originals.has(line.text) }
      }
    }
  }

  // And nothing else is.
  claim every loss in result {
    not loss.originals.is_empty()
      and every text in loss.originals { was_lost(loss.job, text, parts) }
  }

  lost = parts.flat_map(done => lost_in(done, cupboard))
  var originals_of = Map<(Job, List<Ingredient>, Bool), List<Text>>()
  for at, one in lost {
    invariant every earlier in lost[..at] {
      originals_of.get((earlier.job, earlier.remedy, earlier.is_ready_made)) is some(originals)
        and originals.has(earlier.original)
    }

    invariant every key, originals in originals_of {
      not originals.is_empty() and every text in originals { was_lost(key.0, text, parts) }
    }

    originals_of.get_or_insert((one.job, one.remedy, one.is_ready_made), []).push(one.original)
  }

  originals_of.map((key, originals) => Loss {
    originals,
    job: key.0,
    remedy: key.1,
    is_ready_made: key.2,
  })
}

data LostJob { original: Text, job: Job, remedy: List<Ingredient>, is_ready_made: Bool }

fn lost_in(done: RewrittenPart, cupboard: Cupboard) -> List<LostJob> {
  claim every at, line in done.part.lines {
    every job in lost_by(done, at) {
      result.any(one => one.job == job and one.original == line.text)
    }
  }

  claim every one in result {
    any at, line in done.part.lines { line.text == one.original and lost_by(done, at).has(one.job) }
  }

  var lost = List<LostJob>()
  for at, line in done.part.lines {
    replacement = done.replacements[at] else continue
    lost.append(replacement.plan.lost.map(job => LostJob {
      original: line.text,
      job,
      remedy: would_restore(job, replacement.task, cupboard),
      is_ready_made: line.is_ready_made(),
    }))
  }

  lost
}

spec fn lost_by(done: RewrittenPart, at: Int) -> [Job] {
  if done.replacements.get(at) is some(some(replacement)) { replacement.plan.lost } else { [] }
}

spec fn was_lost(job: Job, text: Str, parts: [RewrittenPart]) -> Bool {
  any done in parts {
    any at, line in done.part.lines { line.text == text and lost_by(done, at).has(job) }
  }
}

pub data Score { jobs: Int, covered: Int }

pub fn score(parts: [RewrittenPart]) -> Score {
  // With no jobs to count, the page says that nothing needed replacing, and lists no losses.
  claim if result.jobs == 0 {
    every done in parts {
      every replacement in done.replacements { (replacement?.task.jobs.size else 0) == 0 }
    }
  }

  replacements = parts.flat_map(done => done.replacements.filter_map(replacement => replacement))
  jobs = replacements.sum(replacement => replacement.task.jobs.size)
  Score { jobs, covered: jobs - replacements.sum(replacement => replacement.plan.lost.size) }
}

// These are the differences apart from lost jobs, each said once.
pub fn differences(parts: [RewrittenPart]) -> List<Text> {
  claim every done in parts {
    every replacement in done.replacements {
      if replacement is some(made) {
        every swap in made.plan.swaps { swap.effect.is_empty() or result.has(swap.effect) }
      }
    }
  }

  claim every done in parts {
    done.sweetness == :as_usual or result.has(sweetness_words(done.sweetness))
  }

  claim every later, sentence in result { not result[..later].has(sentence) }

  var said = List<Text>()
  for done in parts {
    effects = done.replacements
      .flat_map(replacement => replacement?.plan.swaps else [])
      .map(swap => swap.effect)
    cautions = done.tallies.map(tally => imbalance(tally, done.part.heading))
      + [egg_caution(done), sweetness_words(done.sweetness)]
    for sentence in effects + cautions {
      if not sentence.is_empty() and not said.has(sentence) { said.push(sentence) }
    }
  }

  said
}

// Balancing can fall short, as when there's no liquid to cut. A tenth is enough to notice.
fn imbalance(tally: Tally, heading: Str) -> Text {
  gap = tally.balanced - tally.original
  if gap.abs() < 5_000 or gap.abs() * 10 < tally.original { return "" }
  sentence = match (tally.substance, gap > 0) {
    (:liquid, true) =>
      "The mixture is wetter than the original, so it may spread more and take longer to cook."
    (:liquid, false) =>
      "The mixture is drier than the original, so add a splash of water if it's stiff."
    (:fat, true) => "There's more fat than in the original, so it will be richer."
    (:fat, false) =>
      "There's less fat than in the original, so it will be less tender, and won't keep as long."
  }

  if heading.is_empty() { sentence } else { "{heading}: {sentence}" }
}

fn egg_caution(done: RewrittenPart) -> Text {
  var volume = 0
  for at, line in done.part.lines {
    if done.replacements[at]?.task.role == :egg_in_batter { volume += line.volume() else 0 }
  }

  if volume <= 3 * large_egg { return "" }
  "With more than three eggs, a batter leans on them for its structure. Try a small batch first."
}

table sweetness_words(sweetness: Sweetness) -> Text {
  :as_usual      => ""
  :sweeter       => "Your sweetened plant milk will make this a little sweeter."
  :less_sugar(_) => "There's less sugar, since your plant milk is sweetened."
}
