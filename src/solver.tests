import random

pub const variable_count = 9

// Bit v of an assignment is the value of variable v.
pub fn is_true_in(assignment: Int, literal: Literal) -> Bool {
  ((assignment >> (literal / 2)) & 1) != literal % 2
}

fn weight_in(assignment: Int, items: [Weighted]) -> Int {
  items.filter(item => is_true_in(assignment, item.literal)).sum(item => item.weight)
}

// A solver with drawn clauses and limits, and every assignment that they allow.
pub fn random_problem(edit rng: random.Rng) -> (Solver, List<Int>) {
  var solver = Solver()
  literals = List.filled_by(variable_count, _ => solver.add_variable())
  var allowed = List.filled_by(1 << variable_count, assignment => assignment)

  for _ in 0..rng.below(25) {
    var clause = rng.sample(literals, 2 + rng.below(3))
    for at, edit literal in clause {
      if at == 0 or rng.chance(0.3) { literal = negate(literal) }
    }

    allowed.retain(assignment => clause.any(literal => is_true_in(assignment, literal)))
    solver.add_clause(clause)
  }

  for group in literals.chunks(5) {
    items = group.map(literal => Weighted { literal, weight: rng.below(5) })
    capacity = rng.below(9)
    allowed.retain(assignment => weight_in(assignment, items) <= capacity)
    solver.add_limit(items, capacity)
  }

  (solver, allowed)
}

pub fn expect_solution_among(solver: Solver, allowed: [Int]) {
  expect allowed.any(assignment => {
    every variable in 0..variable_count {
      is_true_in(assignment, 2 * variable) == solver.holds(2 * variable)
    }
  })
}

test "each preference is granted just when trying every assignment finds a way" (seed: u32) {
  var rng = random.new(seed)
  var (solver, allowed) = random_problem(edit rng)
  for _ in 0..12 {
    wanted = List.filled_by(
      if rng.chance(0.7) { 1 } else { rng.below(4) },
      _ => rng.below(2 * variable_count),
    )
    ways = allowed.filter(assignment => wanted.all(literal => is_true_in(assignment, literal)))
    outcome = if rng.chance(0.3) {
      solver.prefer([solver.all_of(wanted)], 1000, :start_over)
    } else {
      solver.prefer(wanted, 1000)
    }

    expect outcome.verdict == if ways.is_empty() { :impossible } else { :granted }
    if not ways.is_empty() { allowed = ways }
    expect_solution_among(solver, allowed)
  }
}

test "preferring either of two least weights leaves just the assignments with one" (seed: u32) {
  var rng = random.new(seed)
  var (solver, allowed) = random_problem(edit rng)
  for _ in 0..3 {
    scales = List.filled_by(2, _ => List.filled_by(rng.below(7), _ => Weighted {
      literal: rng.below(2 * variable_count),
      weight: rng.below(4),
    }))

    bounds = scales.map(items => solver.lightest(items, 1000))
    expect solver.prefer([solver.any_of(bounds)], 1000).verdict == :granted
    least = scales.map(items => allowed.map(assignment => weight_in(assignment, items)).min())
    allowed.retain(assignment => any at, items in scales {
      weight_in(assignment, items) == least[at]
    })

    expect_solution_among(solver, allowed)

    wanted = rng.below(2 * variable_count)
    ways = allowed.filter(assignment => is_true_in(assignment, wanted))
    expect solver.prefer([wanted], 1000).verdict
      == if ways.is_empty() { :impossible } else { :granted }
    if not ways.is_empty() { allowed = ways }
  }
}

test "clauses that are added between preferences count as much as the first ones" (seed: u32) {
  var rng = random.new(seed)
  var (solver, allowed) = random_problem(edit rng)
  for _ in 0..12 {
    literals = List.filled_by(rng.between(1, 5), _ => rng.below(2 * variable_count))
    ways = allowed.filter(assignment => literals.any(literal => is_true_in(assignment, literal)))
    if literals.any(literal => solver.holds(literal)) {
      solver.add_clause(literals)
    } else {
      is_met = solver.any_of(literals)
      expect solver.any_of(literals) == is_met
      expect solver.prefer([is_met], 1000).verdict
        == if ways.is_empty() { :impossible } else { :granted }
    }

    if not ways.is_empty() { allowed = ways }
    expect_solution_among(solver, allowed)
  }
}

// Returns a literal that means every pigeon has a hole to itself.
pub fn add_pigeons(edit solver: Solver, pigeons: Size, holes: Size) -> Literal {
  are_housed = solver.add_variable()
  places = List.filled_by(pigeons, _ => List.filled_by(holes, _ => solver.add_variable()))
  for choices in places { solver.add_clause(choices + [negate(are_housed)]) }
  for hole in 0..holes {
    solver.add_limit(places.map(choices => Weighted { literal: choices[hole], weight: 1 }), 1)
  }

  are_housed
}

test "a search that gives up leaves the solver fit for more" {
  var solver = Solver()
  crowded = add_pigeons(edit solver, 6, 5)
  snug = add_pigeons(edit solver, 5, 5)
  expect solver.prefer([crowded], 3).verdict == :gave_up
  expect not solver.holds(crowded)
  expect solver.prefer([snug], 100_000).verdict == :granted
  expect solver.prefer([crowded], 100_000).verdict == :impossible
  expect solver.holds(snug)
}

test "a search that starts over many times still gets the right answer" {
  var solver = Solver()
  crowded = add_pigeons(edit solver, 7, 6)
  snug = add_pigeons(edit solver, 6, 6)
  outcome = solver.prefer([crowded], 100_000, :start_over)
  expect outcome.verdict == :impossible and outcome.dead_ends > restart_interval
  expect solver.prefer([snug], 100_000, :start_over).verdict == :granted and solver.holds(snug)
}

// These let the tests of src/effort.stet see what its searches cost, and what they leave behind.
pub fn dead_end_count(solver: Solver) -> Int { solver.dead_ends }

pub fn watch_count(solver: Solver) -> Int { solver.watchers.sum(ids => ids.size) }

pub fn clause_count(solver: Solver) -> Int { solver.clauses.count(clause => not clause.is_empty()) }
