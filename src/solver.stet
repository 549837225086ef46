// A satisfiability solver that also understands weight limits. It learns a clause from each dead
// end (CDCL), and always holds a solution, which the caller improves one preference at a time.

// A variable or its negation. Variable v has the literals 2v and 2v + 1.
pub type Literal = Int

pub fn negate(literal: Literal) -> Literal { literal ^ 1 }

pub data Weighted { literal: Literal, weight: Int }

// How a search goes on from its dead ends. Starting over now and then, with what it has learned,
// keeps one bad choice from using up its effort. That's much better where the trouble is in a small
// part of a large problem, and much worse where too many things compete for too few places.
pub type Tactic = press_on | start_over

pub type Verdict = granted | impossible | gave_up

pub type ClauseId = Size

// How a search ended, how many dead ends it met, and the clauses that it learned from them.
pub data Outcome { verdict: Verdict, dead_ends: Int, learned: List<ClauseId> }

// The weights of the true literals may add up to at most `capacity`.
type Limit { items: List<Weighted>, capacity: Int }

// The rest of a clause of three literals, or of two, whose other literal is then here twice.
type Others { first: Literal, second: Literal }

// Why a literal is true.
type Reason =
  | permanent  // It's at level 0, so it holds in every solution from now on.
  | chosen     // The search is trying it, and it begins a level.
  | short_clause(Others)
  | clause(ClauseId)
  | limit(Size)

type Variable {
  level: Size = 0,
  reason: Reason = :chosen,
  trail_position: Size = 0,
  last_value: Literal,
  is_likely: Bool,
  limit: Size? = none,
}

pub type Solver {
  variables: List<Variable> = [],
  // The next three are indexed by literal. Most clauses are short, and are kept whole under each of
  // their literals, which is much quicker to read. Any other is watched by its first two literals.
  is_true: List<Bool> = [],
  short_clauses: List<List<Others>> = [],
  watchers: List<List<ClauseId>> = [],
  clauses: List<List<Literal>> = [],  // One that has been forgotten is empty.
  limits: List<Limit> = [],
  // What `any_of` has answered.
  disjunctions: Map<List<Literal>, Literal> = Map(),
  // The true literals in the order that they were set, and where each level of choice begins.
  trail: List<Literal> = [],
  level_starts: List<Size> = [],
  propagated: Size = 0,
  // Each variable's true literal in the latest solution.
  solution: List<Literal> = [],
  // The variables from recent dead ends, which are chosen before any others.
  contested: List<Size> = [],
  // How many dead ends all the searches have met.
  dead_ends: Int = 0,
}

pub fn Solver.new() -> Solver { Solver {} }

// Returns a literal that starts out false. Every clause and limit has to hold in the current
// solution, so that there's always one to go on from. Searches try a likely one as true first.
pub fn Solver.add_variable(edit self, is_likely: Bool = false) -> Literal {
  literal = 2 * @variables.size
  @variables.push(Variable { last_value: negate(literal), is_likely })
  @solution.push(negate(literal))
  @is_true.grow_by(2, false)
  @short_clauses.grow_by(2, [])
  @watchers.grow_by(2, [])
  literal
}

// At least one of these has to hold.
pub fn Solver.add_clause(edit self, take literals: List<Literal>) {
  if not literals.any(literal => @holds(literal)) { panic("a clause rules out the solution") }

  // Between searches, a literal that has a value has it for good.
  if literals.any(literal => @is_true[literal]) { return }
  literals.retain(literal => @is_open(literal / 2))
  if literals is [only] {
    @set(only, :permanent)
    if @propagate() is not none { panic("a clause contradicts the solution") }
  } else if literals.size <= 3 {
    for at, literal in literals {
      first = literals[(at + 1) % literals.size]
      second = literals[(at + literals.size - 1) % literals.size]
      @short_clauses[literal].push(Others { first, second })
    }
  } else {
    _ = @watch(literals)
  }
}

// Returns a literal that holds just when one of these does. The same list gets the same literal.
pub fn Solver.any_of(edit self, literals: [Literal]) -> Literal {
  if literals is [only] { return only }
  if @disjunctions.get(literals) is some(known) { return known }

  is_met = @add_variable()
  if literals.any(literal => @holds(literal)) { @solution[is_met / 2] = is_met }
  for literal in literals { @add_clause([negate(literal), is_met]) }
  @add_clause([negate(is_met)] + literals)
  @disjunctions[literals] = is_met
  is_met
}

// Returns a literal that holds just when all of these do.
pub fn Solver.all_of(edit self, literals: [Literal]) -> Literal {
  negate(@any_of(literals.map(negate)))
}

// The items are variables, not their negations, and each may be in only one limit. Add all limits
// before the first preference.
pub fn Solver.add_limit(edit self, take items: List<Weighted>, capacity: Int) {
  require capacity >= 0, items.all(item => item.weight >= 0 and item.literal % 2 == 0)

  for item in items { @variables[item.literal / 2].limit = @limits.size }
  @limits.push(Limit { items, capacity })
}

// Whether the literal is true in the current solution.
pub fn Solver.holds(self, literal: Literal) -> Bool { @solution[literal / 2] == literal }

// Makes all the literals hold from now on, if that's possible beside every preference granted so
// far. It gives up after `max_dead_ends`.
pub fn Solver.prefer(
  edit self,
  wanted: [Literal],
  max_dead_ends: Int,
  tactic: Tactic = :press_on,
) -> Outcome {
  earlier_dead_ends = @dead_ends
  first_learned = @clauses.size
  is_met = wanted.all(literal => @holds(literal))
  verdict = if is_met { Verdict.granted } else { @search(wanted, max_dead_ends, tactic) }
  @undo_to(0)
  for literal in wanted {
    if verdict is :granted and not @is_true[literal] { @set(literal, :permanent) }
  }

  if @propagate() is not none { panic("a granted preference contradicts its own solution") }
  Outcome {
    verdict,
    dead_ends: @dead_ends - earlier_dead_ends,
    learned: List.filled_by(@clauses.size - first_learned, n => first_learned + n),
  }
}

// Drops clauses that were learned. This is safe between searches, since nothing asks for the causes
// of a literal at level 0.
pub fn Solver.forget(edit self, learned: [ClauseId]) {
  require @level_starts.is_empty()

  for id in learned { @clauses[id] = [] }
  for edit ids in @watchers { ids.retain(id => not @clauses[id].is_empty()) }
}

// Finds how little the true items can weigh beside every preference granted so far, and returns a
// literal that holds them to that if it's preferred. Each try gives up after `max_dead_ends`.
pub fn Solver.lightest(edit self, items: [Weighted], max_dead_ends: Int) -> Literal {
  // The others weigh the same in every solution, and would only slow the search.
  open_items = items.filter(item => @is_open(item.literal / 2))
  var weight = @weight_of(open_items)
  at_most = @add_bounds(open_items, weight)
  while weight > 0 and @search([at_most[weight - 1]], max_dead_ends, :press_on) is :granted {
    @undo_to(0)
    weight = @weight_of(open_items)
  }

  @undo_to(0)
  at_most[weight]
}

fn Solver.weight_of(self, items: [Weighted]) -> Int {
  items.sum(item => if @holds(item.literal) { item.weight } else { 0 })
}

// For each weight up to `max_weight`, a literal that means the true items weigh no more than that.
fn Solver.add_bounds(edit self, items: [Weighted], max_weight: Int) -> List<Literal> {
  var at_most = List.filled_by(max_weight + 1, _ => @add_variable())
  for item in items {
    before = replace(edit at_most, List.filled_by(max_weight + 1, _ => @add_variable()))
    for weight, bound in at_most {
      @add_clause([negate(bound), before[weight]])
      var leaves_room: List<Literal> = [negate(bound), negate(item.literal)]
      if weight >= item.weight { leaves_room.push(before[weight - item.weight]) }
      @add_clause(leaves_room)
    }
  }

  at_most
}

// A search starts over when the count of all searches' dead ends is a multiple of this, so its
// first restart may come sooner.
const restart_interval = 100

fn Solver.search(edit self, wanted: [Literal], max_dead_ends: Int, tactic: Tactic) -> Verdict {
  limit = @dead_ends + max_dead_ends
  var next_variable = 0
  @contested.clear()
  loop {
    if @propagate() is some(conflict) {
      if @dead_ends == limit { return :gave_up }
      @dead_ends += 1
      @learn_from(conflict)
      if tactic is :start_over and @dead_ends % restart_interval == 0 { @undo_to(0) }
      next_variable = 0
      continue
    }

    // The wanted literals are chosen first, so no other choice can be what rules one out.
    unmet = wanted.find_where(literal => not @is_true[literal])
    choice = if unmet is some(at) {
      wanted[at]
    } else {
      @next_choice(edit next_variable) else break
    }

    if @is_true[negate(choice)] { return :impossible }
    @level_starts.push(@trail.size)
    @set(choice, :chosen)
  }

  for literal in @trail { @solution[literal / 2] = literal }
  :granted
}

fn Solver.is_open(self, variable: Size) -> Bool {
  not @is_true[2 * variable] and not @is_true[2 * variable + 1]
}

// Every variable before `next_variable` already has a value.
fn Solver.next_choice(edit self, edit next_variable: Int) -> Literal? {
  while @contested.pop() is some(variable) {
    if @is_open(variable) { return @variables[variable].last_value }
  }

  while next_variable < @variables.size {
    if @is_open(next_variable) {
      if @variables[next_variable].is_likely { return 2 * next_variable }
      return @solution[next_variable]
    }

    next_variable += 1
  }

  none
}

fn Solver.set(edit self, literal: Literal, reason: Reason) {
  edit variable = @variables[literal / 2]
  variable.level = @level_starts.size
  variable.reason = reason
  variable.trail_position = @trail.size
  variable.last_value = literal
  @is_true[literal] = true
  @trail.push(literal)
}

fn Solver.undo_to(edit self, level: Size) {
  start = @level_starts.get(level) else return
  for literal in @trail[start..] { @is_true[literal] = false }
  @trail.truncate(start)
  @level_starts.truncate(level)
  @propagated = start
}

fn Solver.watch(edit self, take literals: List<Literal>) -> ClauseId {
  id = @clauses.size
  @watchers[literals[0]].push(id)
  @watchers[literals[1]].push(id)
  @clauses.push(literals)
  id
}

// Sets every literal that's forced. At a dead end, returns a clause whose literals are all false.
fn Solver.propagate(edit self) -> List<Literal>? {
  while @trail.get(@propagated) is some(literal) {
    @propagated += 1
    if @propagate_short_clauses(negate(literal)) is some(conflict) { return conflict }
    if @propagate_clauses(negate(literal)) is some(conflict) { return conflict }
    if literal % 2 == 0 and @variables[literal / 2].limit is some(id) {
      if @propagate_limit(id) is some(conflict) { return conflict }
    }
  }

  none
}

fn Solver.propagate_short_clauses(edit self, falsified: Literal) -> List<Literal>? {
  for at in 0..@short_clauses[falsified].size {
    Others { first, second } = @short_clauses[falsified][at]
    if @is_true[first] or @is_true[second] { continue }

    match (@is_true[negate(first)], @is_true[negate(second)]) {
      (true, true) => return [falsified, first, second]
      (true, false) => @set(second, :short_clause(Others { first, second: falsified }))
      (false, true) => @set(first, :short_clause(Others { first: falsified, second }))
      (false, false) => if first == second {
        @set(first, :short_clause(Others { first: falsified, second: falsified }))
      }
    }
  }

  none
}

fn Solver.propagate_clauses(edit self, falsified: Literal) -> List<Literal>? {
  for at in reverse 0..@watchers[falsified].size {
    id = @watchers[falsified][at]
    if @clauses[id][0] == falsified { @clauses[id].swap(0, 1) }
    other = @clauses[id][0]
    if @is_true[other] { continue }

    if @clauses[id][2..].find_where(literal => not @is_true[negate(literal)]) is some(spare) {
      @clauses[id].swap(1, spare + 2)
      _ = @watchers[falsified].swap_remove(at)
      @watchers[@clauses[id][1]].push(id)
    } else if @is_true[negate(other)] {
      return @clauses[id]
    } else {
      @set(other, :clause(id))
    }
  }

  none
}

fn Solver.propagate_limit(edit self, id: Size) -> List<Literal>? {
  used = @limits[id].items.sum(item => if @is_true[item.literal] { item.weight } else { 0 })
  room = @limits[id].capacity - used
  if room < 0 { return @users_of(id, @trail.size) }

  for at in 0..@limits[id].items.size {
    item = @limits[id].items[at]
    if item.weight > room and @is_open(item.literal / 2) { @set(negate(item.literal), :limit(id)) }
  }

  none
}

// The negations of the limit's literals that were true before this point in the trail.
fn Solver.users_of(self, id: Size, trail_position: Size) -> List<Literal> {
  @limits[id].items.filter_map(item => {
    was_true =
      @is_true[item.literal] and @variables[item.literal / 2].trail_position < trail_position
    if was_true { negate(item.literal) } else { none }
  })
}

// The false literals that forced this one.
fn Solver.causes_of(self, literal: Literal) -> List<Literal> {
  variable = @variables[literal / 2]
  match variable.reason {
    :short_clause(others) => [others.first, others.second]
    :clause(id) => @clauses[id].filter(other => other != literal)
    :limit(id) => @users_of(id, variable.trail_position)
    :permanent | :chosen => panic("no cause is kept for this literal")
  }
}

// Traces a dead end back to a single literal of the latest level, learns a clause that rules the
// dead end out, and goes back to the level at which that clause forces something.
fn Solver.learn_from(edit self, conflict: [Literal]) {
  var learned = List<Literal>(), seen = Set<Size>(), causes = copy conflict
  var unexplained = 0, at = @trail.size
  loop {
    for literal in causes {
      level = @variables[literal / 2].level
      if level == 0 or seen.has(literal / 2) { continue }
      seen.add(literal / 2)
      if level == @level_starts.size { unexplained += 1 } else { learned.push(literal) }
    }

    at = @trail[..at].find_last_where(literal => seen.has(literal / 2))
      else panic("a dead end involves the latest choice")
    unexplained -= 1
    if unexplained == 0 { break }
    causes = @causes_of(@trail[at])
  }

  @contested.extend(seen.keys())
  forced = negate(@trail[at])
  learned = @without_redundant(learned)
  learned.sort_by(literal => -@variables[literal / 2].level)
  if learned.first() is some(latest) {
    @undo_to(@variables[latest / 2].level)
    learned.insert(0, forced)
    id = @watch(learned)
    @set(forced, :clause(id))
  } else {
    @undo_to(0)
    @set(forced, :permanent)
  }
}

// Leaves out each false literal that's only false because others in the list are. A shorter clause
// rules out more dead ends like the one that it was learned from.
fn Solver.without_redundant(self, literals: [Literal]) -> List<Literal> {
  levels = Set.of(literals.map(literal => @variables[literal / 2].level))
  var follows = Map.of(literals, literal => (literal, true)), needed = List<Literal>()
  for literal in literals {
    if not @do_causes_follow(literal, levels, edit follows, max_cause_depth) {
      needed.push(literal)
    }
  }

  needed
}

// A literal whose causes go back farther than this is just kept.
const max_cause_depth = 200

// Whether each cause of this false literal is among a clause's literals, or follows from them in
// turn. They're at these `levels`, and `follows` has them and the answers so far.
fn Solver.do_causes_follow(
  self,
  literal: Literal,
  levels: Set<Size>,
  edit follows: Map<Literal, Bool>,
  depth_left: Int,
) -> Bool {
  if @variables[literal / 2].reason is :chosen or depth_left == 0 { return false }
  for cause in @causes_of(negate(literal)) {
    level = @variables[cause / 2].level
    if level == 0 { continue }
    if not levels.has(level) { return false }
    if not follows.has(cause) {
      answer = @do_causes_follow(cause, levels, edit follows, depth_left - 1)
      follows[cause] = answer
    }

    if not follows[cause] { return false }
  }

  true
}
