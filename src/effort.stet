// How hard a plan tries to keep its chapters, which is harder than it tries for anything else.
import ./solver { ClauseId, Literal, Solver, Verdict }

// The reserve is this many times what one search may spend.
const reserve_factor = 10

pub type Effort {
  max_dead_ends: Int,  // For each search.
  // The further dead ends that all last searches may meet. They share it, so that a museum with
  // many hopeless questions is still quick to plan.
  reserve: Int,
  // What was learned by first searches that gave up. It helps the next, but misleads a last one.
  stray_clauses: List<ClauseId> = [],
}

pub fn Effort.new(max_dead_ends: Int) -> Effort {
  Effort { max_dead_ends, reserve: reserve_factor * max_dead_ends }
}

// Has the solver prefer the literal. If that gives up and there's nothing less to ask for, it tries
// once more, by the other tactic.
pub fn Effort.ask(
  edit self,
  edit solver: Solver,
  wanted: Literal,
  is_last_chance: Bool,
) -> Verdict {
  verdict = @first_search(edit solver, wanted)
  if verdict is :gave_up and is_last_chance { @last_search(edit solver, wanted) } else { verdict }
}

fn Effort.first_search(edit self, edit solver: Solver, wanted: Literal) -> Verdict {
  outcome = solver.prefer([wanted], @max_dead_ends, :start_over)
  if outcome.verdict is :gave_up { @stray_clauses.extend(outcome.learned) }
  outcome.verdict
}

fn Effort.last_search(edit self, edit solver: Solver, wanted: Literal) -> Verdict {
  solver.forget(replace(edit @stray_clauses, []))
  outcome = solver.prefer([wanted], @max_dead_ends + @reserve, :press_on)
  if outcome.dead_ends >= @max_dead_ends {
    @reserve -= outcome.dead_ends - @max_dead_ends

    // What a long search learned in vain would slow every later one.
    if outcome.verdict is not :granted { solver.forget(outcome.learned) }
  }

  outcome.verdict
}
