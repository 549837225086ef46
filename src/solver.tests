import random

const variable_count = 9

// Bit v of an assignment is the value of variable v.
fn is_true_in(assignment: Int, literal: Literal) -> Bool {
  ((assignment >> (literal / 2)) & 1) != literal % 2
}

test "each preference is granted just when trying every assignment finds a way" (seed: u32) {
  var rng = random.new(seed), solver = Solver()
  literals = List.filled_by(variable_count, _ => solver.add_variable())
  var allowed = List.filled_by(1 << variable_count, assignment => assignment)

  for _ in 0..rng.below(25) {
    var clause = rng.sample(literals, 2 + rng.below(3))
    for at, edit literal in clause {
      if at == 0 or rng.chance(0.3) { literal = negate(literal) }
    }

    allowed.retain(assignment => clause.any(literal => is_true_in(assignment, literal)))
    solver.add_clause(clause)
  }

  for group in literals.chunks(5) {
    items = group.map(literal => Weighted { literal, weight: rng.below(5) })
    capacity = rng.below(9)
    allowed.retain(assignment => {
      items.filter(item => is_true_in(assignment, item.literal)).sum(item => item.weight)
        <= capacity
    })

    solver.add_limit(items, capacity)
  }

  for _ in 0..12 {
    wanted = List.filled_by(
      if rng.chance(0.7) { 1 } else { rng.below(4) },
      _ => rng.below(2 * variable_count),
    )
    ways = allowed.filter(assignment => wanted.all(literal => is_true_in(assignment, literal)))
    verdict = if wanted is [only] {
      solver.prefer(only, 1000)
    } else {
      solver.prefer_all(wanted, 1000)
    }

    expect verdict == if ways.is_empty() { :impossible } else { :granted }
    if not ways.is_empty() { allowed = ways }
    expect allowed.any(assignment => {
      literals.all(literal => is_true_in(assignment, literal) == solver.holds(literal))
    })
  }
}

// Returns a literal that means every pigeon has a hole to itself.
fn add_pigeons(edit solver: Solver, pigeons: Size, holes: Size) -> Literal {
  are_housed = solver.add_variable()
  places = List.filled_by(pigeons, _ => List.filled_by(holes, _ => solver.add_variable()))
  for choices in places { solver.add_clause(choices + [negate(are_housed)]) }
  for hole in 0..holes {
    solver.add_limit(places.map(choices => Weighted { literal: choices[hole], weight: 1 }), 1)
  }

  are_housed
}

test "a search that gives up leaves the solver fit for more" {
  var solver = Solver()
  crowded = add_pigeons(edit solver, 6, 5)
  snug = add_pigeons(edit solver, 5, 5)
  expect solver.prefer(crowded, 3) == :gave_up
  expect not solver.holds(crowded)
  expect solver.prefer(snug, 100_000) == :granted
  expect solver.prefer(crowded, 100_000) == :impossible
  expect solver.holds(snug)
}
