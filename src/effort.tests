import random
import ./solver {
  add_pigeons, clause_count, dead_end_count, expect_solution_among, is_true_in, random_problem,
  variable_count, watch_count,
}

test "only a last chance gets a second search, and the reserve" {
  var solver = Solver(), effort = Effort(5)
  crowded = add_pigeons(edit solver, 9, 8)
  expect effort.ask(edit solver, crowded, is_last_chance: false) == :gave_up
  expect dead_end_count(solver) == 5
  expect effort.ask(edit solver, crowded, is_last_chance: true) == :gave_up
  expect dead_end_count(solver) == 3 * 5 + 50
}

test "what a first search learned in vain is kept for the next, but not for a last search" {
  var solver = Solver(), effort = Effort { max_dead_ends: 50, reserve: 0 }
  crowded = add_pigeons(edit solver, 9, 8)
  watched = watch_count(solver)
  for _ in 0..2 { expect effort.first_search(edit solver, crowded) == :gave_up }
  expect watch_count(solver) > watched + 2 * 50
  effort.max_dead_ends = 5
  expect effort.last_search(edit solver, crowded) == :gave_up
  expect watch_count(solver) == watched
}

test "a last search takes from the reserve just what it needs beyond its own effort" {
  var solver = Solver(), effort = Effort { max_dead_ends: 1000, reserve: 100_000 }
  snug = add_pigeons(edit solver, 5, 5)
  crowded = add_pigeons(edit solver, 6, 5)
  expect effort.last_search(edit solver, snug) == :granted and effort.reserve == 100_000
  before = dead_end_count(solver)
  effort.max_dead_ends = 3
  expect effort.last_search(edit solver, crowded) == :impossible
  expect effort.reserve < 100_000
  expect 100_000 - effort.reserve == dead_end_count(solver) - before - 3
}

test "hopeless searches spend the reserve once, and leave nothing behind to slow the next" {
  var solver = Solver(), effort = Effort { max_dead_ends: 5, reserve: 50 }
  hopeless = List.filled_by(3, _ => add_pigeons(edit solver, 9, 8))
  before = clause_count(solver)
  for wanted in hopeless { expect effort.last_search(edit solver, wanted) == :gave_up }
  expect effort.reserve == 0 and dead_end_count(solver) == 50 + 3 * 5
  expect clause_count(solver) == before
}

test "answers stay right after searches that gave up and forgot" (seed: u32) {
  var rng = random.new(seed), effort = Effort(0)
  var (solver, allowed) = random_problem(edit rng)
  for _ in 0..12 {
    wanted = rng.below(2 * variable_count)
    ways = allowed.filter(assignment => is_true_in(assignment, wanted))
    effort.reserve = rng.below(4)
    if rng.chance(0.5) {
      effort.max_dead_ends = rng.below(3)
      if effort.first_search(edit solver, wanted) is :granted { allowed = ways }
    }

    effort.max_dead_ends = 0
    match effort.last_search(edit solver, wanted) {
      :granted => allowed = ways
      :impossible => expect ways.is_empty()
      :gave_up => expect effort.reserve == 0
    }

    expect_solution_among(solver, allowed)
  }
}
