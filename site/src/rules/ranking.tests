import ./calendar { Day }
import ./curve { Curve }
import ./samples { tally_from }

fn feast(day: Day) -> Gathering { Gathering { name: "Feast", day, occasion: :feast } }

fn judged(misfits: [Size], explaining_nobody: [Day] = []) -> List<Candidate> {
  trials = List.filled_by(misfits.size, day => Trial {
    gathering: feast(day),
    misfit: misfits[day],
    explained: if explaining_nobody.has(day) { 0 } else { 1 },
    already_ill: 0,
  })

  judge(trials, 42)
}

fn standings(misfits: [Size]) -> List<Standing> { judged(misfits).map(it => it.standing) }

expect standings([]) == []
expect standings([20, 20]) == [:unresolved, :unresolved]
expect standings([26, 20]) == [:unresolved, :unresolved]
expect standings([27, 20, 43]) == [:best, :less_likely, :poor]
expect standings([42]) == [:best]
expect standings([43, 90]) == [:poor, :poor]
expect standings([41, 44]) == [:unresolved, :unresolved]
expect standings([42, 48, 49]) == [:unresolved, :unresolved, :poor]
expect standings([43, 44]) == [:poor, :poor]
expect standings([30, 36, 42]) == [:unresolved, :unresolved, :less_likely]

test "rivals name each other further down the list too" {
  expect judged([10, 60, 65, 70]).map(it => it.rivals.map(other => other.day))
    == [[], [2], [1, 3], [2]]
}

test "a gathering that explains nobody and a suspect name each other, but no other rival does" {
  ranking = judged([30, 36, 37, 40, 41], explaining_nobody: [1, 4])
  expect ranking.map(it => it.standing)
    == [:unresolved, :explains_nothing, :less_likely, :less_likely, :explains_nothing]
  expect ranking.map(it => it.rivals.map(other => other.day)) == [[1], [0], [3], [2], []]
}

test "the gathering one incubation before the peak comes first" {
  theory = Theory { exposure: Curve.on(0), incubation: Curve(2, 3, 4) }
  ranking = rank(tally_from(7, [3, 12, 4]), theory, [feast(12), feast(8), feast(5), feast(6)])
  expect ranking.map(it => (it.trial.gathering.day, it.standing, it.trial.already_ill))
    == [(5, :best, 0), (6, :poor, 0), (12, :explains_nothing, 19), (8, :explains_nothing, 15)]
  expect suspects(ranking) == [feast(5)]
}

test "a gathering explains the cases from the day after it to its longest incubation" {
  theory = Theory { exposure: Curve.on(0), incubation: Curve(1, 2, 3) }
  [only] = rank(tally_from(4, [1, 2, 3, 12, 3, 1]), theory, [feast(5)]) else panic("one was given")
  expect (only.trial.already_ill, only.trial.explained) == (3, 18)
}

test "a village with no illness has no suspects" {
  theory = Theory { exposure: Curve.on(0), incubation: Curve(2, 3, 4) }
  expect suspects(rank(Tally([], []), theory, [feast(5)])) == []
}
