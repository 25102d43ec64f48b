// Tries each gathering as the day of exposure, and says which of them the tally can tell apart.
import ./calendar { Day, Gathering, day_count }
import ./fit { Fit, close_fit_limit }
import ./tally { Tally }
import ./theory { Theory }

// Fits within this many points are similar. Six points is a likelihood ratio of about 20 to 1.
pub const margin = 6

// `too_early` counts the people who were already ill by the day of the gathering.
pub data Trial { gathering: Gathering, misfit: Size, explained: Int, too_early: Int }

pub type Standing = best | unresolved | less_likely | poor | explains_nothing

// `similar` lists the other gatherings that can't be ranked above or below this one.
pub data Candidate { trial: Trial, standing: Standing, similar: List<Gathering> }

// What a ranking lets someone say about where the outbreak began.
pub fn suspects(ranking: [Candidate]) -> List<Gathering> {
  ranking.filter(it => it.standing is :best | :unresolved).map(it => it.trial.gathering)
}

// Each gathering takes the place of the theory's exposure, and keeps its incubation and spread.
pub fn rank(tally: Tally, theory: Theory, gatherings: [Gathering]) -> List<Candidate> {
  claim is_permutation(
    result.map(it => it.trial),
    gatherings.map(gathering => try_out(tally, theory, gathering)),
  )

  judge(gatherings.map(gathering => try_out(tally, theory, gathering)), close_fit_limit(tally))
}

fn try_out(tally: Tally, theory: Theory, gathering: Gathering) -> Trial {
  claim result.gathering == gathering

  // A gathering is never credited with more cases than began after it.
  claim result.explained <= tally.counts[gathering.day + 1..].sum(count => count.known_cases())

  fit = Fit(tally, theory.exposed_on(gathering.day))
  proof explained_only_after(fit, tally, gathering.day, 0)
  too_early = tally.counts[..gathering.day + 1].sum(count => count.known_cases())
  Trial { gathering, misfit: fit.misfit, explained: fit.explained(), too_early }
}

fn judge(trials: [Trial], limit: Size) -> List<Candidate> {
  // Every gathering is listed once, with the best fit first.
  claim is_permutation(result.map(it => it.trial), trials)
  claim every i in 1..result.size { result[i - 1].trial.misfit <= result[i].trial.misfit }

  // This carries the claim on `standing_of` through to the list.
  claim every one in result { one.standing == standing_of(one.trial, trials, limit) }

  // Wherever two fits are similar, each names the other.
  claim every one in result {
    every other in trials {
      if other.gathering != one.trial.gathering and (other.misfit - one.trial.misfit).abs() <= 6 {
        one.similar.has(other.gathering)
      }
    }
  }

  // Nobody's feast is singled out unless it fits closely, and clearly beats every other.
  claim every one in result {
    if one.standing is :best {
      one.trial.explained != 0 and one.trial.misfit <= limit and every other in trials {
        other.gathering == one.trial.gathering or other.misfit > one.trial.misfit + 6
      }
    }
  }

  trials.sorted_by(trial => trial.misfit).map(trial => Candidate {
    trial,
    standing: standing_of(trial, trials, limit),
    similar: similar_to(trial, trials),
  })
}

fn standing_of(trial: Trial, trials: [Trial], limit: Size) -> Standing {
  // A close fit that nothing clearly beats is always a suspect, and is unresolved if it has a
  // rival.
  spec is_unbeaten = every other in trials { trial.misfit <= other.misfit + 6 }
  spec has_rival = any other in trials {
    other.gathering != trial.gathering and other.misfit <= trial.misfit + 6
  }

  claim if trial.explained > 0 and trial.misfit <= limit and is_unbeaten {
    result == if has_rival { :unresolved } else { :best }
  }

  if trial.explained == 0 { return :explains_nothing }
  if trials.any(other => other.misfit + margin < trial.misfit) {
    return if trial.misfit <= limit { :less_likely } else { :poor }
  }

  // A fit just past the limit stays in the running beside a similar one that's inside it.
  has_close_rival = trials.any(other => are_similar(trial, other) and other.misfit <= limit)
  if trial.misfit > limit and not has_close_rival { return :poor }
  if trials.any(other => are_similar(trial, other)) { :unresolved } else { :best }
}

fn similar_to(trial: Trial, trials: [Trial]) -> List<Gathering> {
  trials.filter(other => are_similar(trial, other)).map(other => other.gathering)
}

fn are_similar(one: Trial, other: Trial) -> Bool {
  one.gathering != other.gathering and (one.misfit - other.misfit).abs() <= margin
}

// Adds up a fit's promises for each day from `start`, by induction from the end of the calendar.
proof fn explained_only_after(fit: Fit, tally: Tally, exposed: Day, start: Int) {
  require 0 <= start <= day_count and fit.days.size == day_count
  require every day in 0..day_count {
    fit.days[day].explained() <= if day <= exposed { 0 } else { tally.counts[day].known_cases() }
  }

  claim fit.days[start..].sum(fitted => fitted.explained())
    <= tally.counts[max(start, exposed + 1)..].sum(count => count.known_cases())

  if start < day_count { explained_only_after(fit, tally, exposed, start + 1) }
}
