// Tries each gathering as the day of exposure, and says which of them the tally can tell apart.
import ./calendar { Day, Gathering, day_count }
import ./curve { Curve }
import ./fit { Fit, close_fit_limit }
import ./tally { Tally }
import ./theory { Theory }

// Two gatherings are rivals if their fits are within this many points. Six points is a likelihood
// ratio of about 20 to 1.
pub const margin = 6

// `already_ill` counts the people whose illness began on or before the day of the gathering.
pub data Trial { gathering: Gathering, misfit: Size, explained: Int, already_ill: Int }

pub type Standing = best | unresolved | less_likely | poor | explains_nothing

// `rivals` lists the other gatherings that can't be ranked above or below this one. If either of
// the two explains nobody, they're only listed when one of them is a suspect.
pub data Candidate { trial: Trial, standing: Standing, rivals: List<Gathering> }

// `tied` is a lone suspect that still has rivals, as when a gathering that explains nobody fits
// about as well.
pub type Verdict = nothing_fits | best(Gathering) | tied(Candidate) | several(List<Gathering>)

// The claims spell these two standings out, so that a slip here can't change them too.
fn Standing.is_suspect(self) -> Bool { self is :best | :unresolved }

// What a ranking lets someone say about where the outbreak began.
pub fn suspects(ranking: [Candidate]) -> List<Gathering> {
  claim result.size == ranking.count(it => it.standing is :best | :unresolved)
  claim every gathering: Gathering {
    result.has(gathering) == any it in ranking {
      it.trial.gathering == gathering and it.standing is :best | :unresolved
    }
  }

  ranking.filter(it => it.standing.is_suspect()).map(it => it.trial.gathering)
}

// What the ranking amounts to, for the sentence above it.
pub fn verdict(ranking: [Candidate]) -> Verdict {
  spec named = suspects(ranking)
  claim match result {
    :nothing_fits => named.size == 0
    :best(gathering) => named == [gathering]
      and any it in ranking { it.trial.gathering == gathering and it.standing is :best }
    :tied(one) =>
      named == [one.trial.gathering] and ranking.has(one) and one.standing is :unresolved
    :several(gatherings) => gatherings == named and named.size > 1
  }

  match ranking.filter(it => it.standing.is_suspect()) {
    [] => :nothing_fits
    [only] => if only.standing is :best { :best(only.trial.gathering) } else { :tied(only) }
    else => :several(suspects(ranking))
  }
}

// Each gathering takes the place of the theory's exposure, and keeps its incubation and spread.
pub fn rank(tally: Tally, theory: Theory, gatherings: [Gathering]) -> List<Candidate> {
  spec trials = gatherings.map(gathering => try_out(tally, theory, gathering))
  spec limit = tally.counts.count(count => count is :counted(_)) * 5 / 4

  // Every gathering is listed once, with the best fit first.
  claim is_permutation(result.map(it => it.trial), trials)
  claim every i in 1..result.size { result[i - 1].trial.misfit <= result[i].trial.misfit }

  claim every one in result { names_just_its_rivals(one.trial, one.rivals, trials, limit) }
  claim every one in result { deserves(one.trial, one.standing, trials, limit) }

  // Nobody's feast is singled out unless it fits closely, and clearly beats every other.
  claim every one in result {
    if one.standing is :best {
      one.trial.explained != 0 and one.trial.misfit <= limit and every other in trials {
        other.gathering == one.trial.gathering or other.misfit > one.trial.misfit + 6
      }
    }
  }

  // Nor is one suspected while another, which explains cases and fits as well, is let off.
  claim lets_off_no_better_fit(result)

  // A suspect names every gathering that fits about as well, even one that explains nobody.
  claim every one in result {
    every other in trials {
      if one.standing is :best | :unresolved and are_rivals(one.trial, other) {
        one.rivals.has(other.gathering)
      }
    }
  }

  // But one that explains nobody is only ever said to be unresolved against a suspect.
  claim casts_no_idle_doubt(result)

  tried = gatherings.map(gathering => try_out(tally, theory, gathering))
  judge(tried, close_fit_limit(tally))
}

// The page never announces that one gathering fits best while another fits about as well.
pub proof fn a_similar_fit_is_never_passed_over(
  tally: Tally,
  theory: Theory,
  gatherings: [Gathering],
) {
  claim if verdict(rank(tally, theory, gatherings)) is :best(blamed) {
    every other in gatherings {
      other == blamed
        or try_out(tally, theory, other).misfit > try_out(tally, theory, blamed).misfit + 6
    }
  }
}

// The claims use this in place of `is_rival_of`, so that a slip there can't change them too.
spec fn are_rivals(one: Trial, other: Trial) -> Bool {
  one.gathering != other.gathering and -6 <= one.misfit - other.misfit <= 6
}

spec fn deserves_suspicion(trial: Trial, trials: [Trial], limit: Int) -> Bool {
  deserves(trial, :best, trials, limit) or deserves(trial, :unresolved, trials, limit)
}

spec fn name_each_other(one: Trial, other: Trial, trials: [Trial], limit: Int) -> Bool {
  both_explain = one.explained != 0 and other.explained != 0
  has_suspect = deserves_suspicion(one, trials, limit) or deserves_suspicion(other, trials, limit)
  are_rivals(one, other) and (both_explain or has_suspect)
}

spec fn names_just_its_rivals(
  trial: Trial,
  rivals: [Gathering],
  trials: [Trial],
  limit: Int,
) -> Bool {
  names_all = every other in trials {
    if name_each_other(trial, other, trials, limit) { rivals.has(other.gathering) }
  }

  names_all and every named in rivals {
    any other in trials {
      other.gathering == named and name_each_other(trial, other, trials, limit)
    }
  }
}

spec fn lets_off_no_better_fit(ranking: [Candidate]) -> Bool {
  opaque

  every one in ranking {
    every other in ranking {
      if one.standing is :best | :unresolved and other.trial.misfit <= one.trial.misfit {
        other.standing is :best | :unresolved | :explains_nothing
      }
    }
  }
}

spec fn casts_no_idle_doubt(ranking: [Candidate]) -> Bool {
  opaque

  every one in ranking {
    every other in ranking {
      if one.rivals.has(other.trial.gathering)
          and (one.trial.explained == 0 or other.trial.explained == 0) {
        one.standing is :best | :unresolved or other.standing is :best | :unresolved
      }
    }
  }
}

// What each standing means. Just one of them is true of any trial.
spec fn deserves(trial: Trial, standing: Standing, trials: [Trial], limit: Int) -> Bool {
  explains = trial.explained != 0
  is_close = trial.misfit <= limit
  is_unbeaten = every other in trials { trial.misfit <= other.misfit + 6 }
  has_rival = any other in trials { are_rivals(trial, other) }
  has_close_rival = any other in trials { are_rivals(trial, other) and other.misfit <= limit }
  match standing {
    :best => explains and is_unbeaten and is_close and not has_rival
    :unresolved => explains and is_unbeaten and if is_close { has_rival } else { has_close_rival }
    :less_likely => explains and is_close and not is_unbeaten
    :poor => explains and not is_close and not (is_unbeaten and has_close_rival)
    :explains_nothing => not explains
  }
}

fn try_out(tally: Tally, theory: Theory, gathering: Gathering) -> Trial {
  spec that_day = Curve { first: gathering.day, peak: gathering.day, last: gathering.day }
  spec tried = Fit(tally, Theory { ..theory, exposure: that_day })
  claim result.gathering == gathering and result.misfit == tried.misfit
  claim result.explained == tried.days.sum(fitted => fitted.explained())
  claim result.already_ill == tally.onsets.values().count(onset => onset <= gathering.day)

  // A gathering is never credited with more cases than began after it.
  claim result.explained <= tally.counts[gathering.day + 1..].sum(count => count.known_cases())
  claim 0 <= result.explained <= tally.onsets.size - result.already_ill

  fit = Fit(tally, theory.exposed_on(gathering.day))
  proof explained_only_after(fit, tally, gathering.day, 0)
  already_ill = tally.ill_by(gathering.day)
  Trial { gathering, misfit: fit.misfit, explained: fit.explained(), already_ill }
}

fn judge(trials: [Trial], limit: Size) -> List<Candidate> {
  proved require every one in trials {
    every other in trials { one.gathering != other.gathering or one == other }
  }

  claim is_permutation(result.map(it => it.trial), trials)
  claim every one in result { names_just_its_rivals(one.trial, one.rivals, trials, limit) }
  claim every one in result { deserves(one.trial, one.standing, trials, limit) }
  claim lets_off_no_better_fit(result)
  claim casts_no_idle_doubt(result)

  trials.sorted_by(trial => trial.misfit).map(trial => Candidate {
    trial,
    standing: standing_of(trial, trials, limit),
    rivals: rivals_to_name(trial, trials, limit),
  })
}

fn standing_of(trial: Trial, trials: [Trial], limit: Size) -> Standing {
  claim every standing: Standing {
    (result == standing) == deserves(trial, standing, trials, limit)
  }

  if trial.explained == 0 { return :explains_nothing }
  if trials.any(other => other.misfit + margin < trial.misfit) {
    return if trial.misfit <= limit { :less_likely } else { :poor }
  }

  // A fit just past the limit stays in the running beside a rival that's inside it.
  has_close_rival = trials.any(other => trial.is_rival_of(other) and other.misfit <= limit)
  if trial.misfit > limit and not has_close_rival { return :poor }
  if trials.any(other => trial.is_rival_of(other)) { :unresolved } else { :best }
}

fn rivals_to_name(trial: Trial, trials: [Trial], limit: Size) -> List<Gathering> {
  claim names_just_its_rivals(trial, result, trials, limit)

  // To call a gathering that explains nobody unresolved sounds as if it might be the source, so
  // that's only done where it casts doubt on a suspect.
  trials
    .filter(
      other => trial.is_rival_of(other)
        and both_explain_or_one_is_suspect(
          standing_of(trial, trials, limit),
          standing_of(other, trials, limit),
        )
    )
    .map(other => other.gathering)
}

fn both_explain_or_one_is_suspect(one: Standing, other: Standing) -> Bool {
  (one != :explains_nothing and other != :explains_nothing)
    or one.is_suspect()
    or other.is_suspect()
}

fn Trial.is_rival_of(self, other: Trial) -> Bool {
  @gathering != other.gathering and (@misfit - other.misfit).abs() <= margin
}

// Adds up a fit's promises for each day from `start`, by induction from the end of the calendar.
proof fn explained_only_after(fit: Fit, tally: Tally, exposed: Day, start: Int) {
  require 0 <= start <= day_count and fit.days.size == day_count
  require every day in 0..day_count {
    fit.days[day].explained() <= if day <= exposed { 0 } else { tally.counts[day].known_cases() }
  }

  claim fit.days[start..].sum(fitted => fitted.explained())
    <= tally.counts[max(start, exposed + 1)..].sum(count => count.known_cases())

  if start < day_count { explained_only_after(fit, tally, exposed, start + 1) }
}
