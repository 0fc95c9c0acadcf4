// Looks for a working order when no sort gives one. It's a depth-first search, which can take
// exponential time, so it has a budget. What it finds is still rehearsed like any other order.
import ./bits
import ./puzzle { Position, Puzzle, Role, Touch, after_script, touch_on }
import ./rehearsal { State }
import ./scripts { Script }

part proofs/search

// `found` has each pending script's position in the list that was given, in the order to run them.
pub type Outcome = found(List<Size>) | impossible | gave_up

// `was` has the state, before the script, of each item that it touches.
data Move { script: Size, was: List<State>, before: ProofOnly<Position> }

// `state` has a bit for each script that's still to run, and then two for each item's state. For
// each item, `waiting` counts the scripts that are still to run, by what they do with it.
type Board { touches: List<List<Touch>>, state: List<u64>, waiting: List<Map<Role, Int>> }
  claim every script in @touches { puzzle.is_well_formed(script, @waiting.size) }
  claim are_counts(@waiting, @touches, position_of(@state, @touches.size, @waiting.size).remaining)

// Of the working orders, finds the one that comes first going by the order of `pending`.
pub fn find_order(applied: [Script], pending: [Script], max_dead_ends: Size) -> Outcome {
  claim if result is :impossible {
    every order: List<Script> { not puzzle.is_solution(order, applied, pending) }
  }

  solve(puzzle.of(applied, pending) else return :impossible, max_dead_ends)
}

fn solve(take given: Puzzle, max_dead_ends: Size) -> Outcome {
  proved require every script in given.touches { puzzle.is_well_formed(script, given.states.size) }
  claim if result is :impossible { not given.start().can_finish(given.touches) }

  spec touches = given.touches
  spec start = given.start()
  spec item_count = given.states.size
  var board = Board.of(given)
  for id in 0..board.waiting.size {
    if board.is_trapped(id, State.all) or board.is_stranded(id) { return :impossible }
  }

  var moves = List<Move>(), dead_ends = Set<List<u64>>(), from: Size = 0
  while board.next_remaining(0) is not none {
    // Every choice that's been passed over, here or on the way here, leads to no solution.
    invariant is_path(touches, start, moves, board.position())
    invariant none_wins_before(touches, board.position(), from)
    invariant are_dead_ends(dead_ends, touches, item_count)

    if board.next_runnable(from) is some(script) {
      moves.push(board.run(script))
      from = 0
      if not board.is_stranded_by(script) and not dead_ends.has(board.state) { continue }
    }

    // Back up to the latest choice that could have been a mistake.
    loop {
      invariant is_path(touches, start, moves, board.position())
      invariant not board.position().can_finish(touches)
      invariant are_dead_ends(dead_ends, touches, item_count)

      dead_ends.add(board.state)
      move = moves.pop() else return :impossible
      was_harmless = board.was_harmless(move)
      board.undo(move)
      from = move.script + 1
      if not was_harmless { break }
    }

    if dead_ends.size > max_dead_ends { return :gave_up }
  }

  :found(moves.map(move => move.script))
}

fn Board.of(take given: Puzzle) -> Board {
  proved require every script in given.touches { puzzle.is_well_formed(script, given.states.size) }
  claim result.touches == given.touches and result.position() == given.start()

  Puzzle { touches, states } = take given
  state = bits.all_clear(touches.size + 2 * states.size)
  var board = Board { touches, state, waiting: List.filled(states.size, Map<Role, Int>()) }
  for script in 0..board.touches.size {
    invariant every at, is_left in board.position().remaining { is_left == (at < script) }

    board.set_remaining(script, true)
  }

  for id, start in states {
    invariant every done in 0..id { board.position().states[done] == states[done] }

    board.set_state(id, start)
  }

  board
}

table state_from(low: Bool, high: Bool) -> State {
  false | false => :no_table
  true  | false => :absent
  false | true  => :present
  true  | true  => :unknown
}

fn Board.state_of(self, id: Size) -> State {
  claim if id < @waiting.size { result == @position().states[id] }

  at = @touches.size + 2 * id
  state_from(bits.get(@state, at), bits.get(@state, at + 1))
}

fn Board.set_state(edit self, id: Size, state: State) {
  proved require id < @waiting.size
  claim @touches == old @touches and @waiting.size == old @waiting.size
  claim @position().remaining == (old @position()).remaining
  claim @position().states == (old @position()).states.with_item_at(id, state)

  at = @touches.size + 2 * id
  bits.set(edit @state, at, state is :absent | :unknown)
  bits.set(edit @state, at + 1, state is :present | :unknown)
}

// Sets the state of each item that the script touches.
fn Board.set_states(edit self, script: Size, states: [State]) {
  proved require script < @touches.size and states.size == @touches[script].size
  claim @touches == old @touches and @waiting.size == old @waiting.size
  claim @position().remaining == (old @position()).remaining
  claim every at, touch in @touches[script] { @position().states[touch.id] == states[at] }
  claim every id, state in (old @position()).states {
    touch_on(@touches[script], id) is not none or @position().states[id] == state
  }

  for at, state in states { @set_state(@touches[script][at].id, state) }
}

fn Board.set_remaining(edit self, script: Size, is_remaining: Bool) {
  proved require script < @touches.size and @position().remaining[script] != is_remaining
  claim @touches == old @touches and @waiting.size == old @waiting.size
  claim @position().remaining == (old @position()).remaining.with_item_at(script, is_remaining)
  claim @position().states == (old @position()).states

  spec before = @position()
  spec remaining = before.remaining.with_item_at(script, is_remaining)
  bits.set(edit @state, script, is_remaining)
  add_to_counts(edit @waiting, @touches[script], if is_remaining { 1 } else { -1 })
  prove every id in 0..@waiting.size {
    every role: Role {
      count_of(@waiting[id], role) == count_waiting(@touches, remaining, id, role)
    }
  } by {
    one_script_changes_one_count(@touches, before.remaining, script, id, role)
  }
}

fn add_to_counts(edit waiting: List<Map<Role, Int>>, script: [Touch], change: Int) {
  proved require puzzle.is_well_formed(script, waiting.size)
  claim waiting.size == old waiting.size
  claim every id in 0..waiting.size {
    every role: Role {
      count_of(waiting[id], role)
        == count_of((old waiting)[id], role) + if role_on(script, id) == role { change } else { 0 }
    }
  }

  for touch in script { waiting[touch.id].get_or_insert(touch.role, 0) += change }
}

fn Board.next_remaining(self, from: Size) -> Size? {
  claim if result is some(script) {
    from <= script < @touches.size and @position().remaining[script]
  }

  claim every script in from..(result else @touches.size) { not @position().remaining[script] }

  bits.first_set(@state, from, @touches.size)
}

fn Board.next_runnable(self, from: Size) -> Size? {
  claim if result is some(script) { @position().can_run(@touches, script) }
  claim every script in from..(result else @touches.size) {
    not @position().can_run(@touches, script)
  }

  var at = from
  while @next_remaining(at) is some(script) {
    if @is_ready(script) { return script }
    at = script + 1
  }

  none
}

fn Board.is_ready(self, script: Size) -> Bool {
  proved require script < @touches.size and @position().remaining[script]
  claim result == @position().can_run(@touches, script)

  @touches[script].all(touch => @state_after(touch) is not none)
}

fn Board.state_after(self, touch: Touch) -> State? {
  if not touch.role.allows(@state_of(touch.id)) { return none }
  touch.role.brings(@state_of(touch.source))
}

fn Board.run(edit self, script: Size) -> Move {
  proved require @position().can_run(@touches, script)
  claim @touches == old @touches and @waiting.size == old @waiting.size
  claim result.script == script and result.before == old @position()
  claim is_move(@touches, result, @position())

  spec before = @position()
  was = @touches[script].map(touch => @state_of(touch.id))
  states = @touches[script].map(touch => @state_after(touch) else panic("the script can run"))
  @set_remaining(script, false)
  @set_states(script, states)
  Move { script, was, before: proof_only(before) }
}

fn Board.undo(edit self, move: Move) {
  proved require is_move(@touches, move, @position())
  claim @touches == old @touches and @waiting.size == old @waiting.size
  claim @position() == move.before

  @set_remaining(move.script, true)
  @set_states(move.script, move.was)
}

fn Board.awaits(self, id: Size, is_wanted: fn(Role) -> Bool) -> Bool {
  proved require id < @waiting.size
  claim result == any script, is_left in @position().remaining {
    is_left and role_on(@touches[script], id) is some(role) and is_wanted(role)
  }

  @waiting[id].any((role, count) => count > 0 and is_wanted(role))
}

// Whether a script needs the item in none of these states, and no script is left that could get it
// out of them.
fn Board.is_trapped(self, id: Size, states: [State]) -> Bool {
  proved require id < @waiting.size and states.has(@position().states[id])
  claim if result { not @position().can_finish(@touches) }

  is_trapped = @awaits(id, role => not states.any(state => role.allows(state)))
    and not @awaits(id, role => may_escape(role, states))

  prove every stuck in 0..@touches.size {
    if is_stuck(@touches, @position(), id, states, stuck) { not @position().can_finish(@touches) }
  } by {
    stuck_is_a_dead_end(@touches, @position(), id, states, stuck)
  }

  is_trapped
}

fn may_escape(role: Role, states: [State]) -> Bool {
  states.any(from => State.all.any(to => role.may_turn(from, to) and not states.has(to)))
}

fn Board.is_stranded(self, id: Size) -> Bool {
  proved require id < @waiting.size
  claim if result { not @position().can_finish(@touches) }

  // It's no help to a column that its table will be dropped or renamed.
  state = @state_of(id)
  @is_trapped(id, [state]) or (state is not :no_table and @is_trapped(id, [state, :no_table]))
}

fn Board.is_stranded_by(self, script: Size) -> Bool {
  claim if result { not @position().can_finish(@touches) }

  @touches[script].any(touch => @is_stranded(touch.id))
}

// Whether any working order from before the latest move would still work with that move at its
// front. If so, a dead end after the move is also one before it.
fn Board.was_harmless(self, move: Move) -> Bool {
  proved require is_move(@touches, move, @position())
  claim if result and move.before.can_finish(@touches) { @position().can_finish(@touches) }

  for at, touch in @touches[move.script] {
    invariant every done in @touches[move.script][..at] {
      is_in_step(@touches, move.before, @position(), move.script, done.id)
    }

    if not @is_harmless_to(touch, move.was[at]) { return false }
  }

  proof if move.before.can_finish(@touches) {
    harmless_script_can_go_first(@touches, move.before, @position(), move.script)
  }

  true
}

// A better shortcut for a table would change where --tables-only gives up, which has to stay put.
fn Board.is_harmless_to(self, touch: Touch, was: State) -> Bool {
  proved require touch.id < @waiting.size
  claim if result {
    is_harmless(
      @touches,
      @position().remaining,
      touch.id,
      touch.role,
      was,
      @position().states[touch.id],
    )
  }

  (id, role, now) = (touch.id, touch.role, @state_of(touch.id))
  if changes_nothing(role) { return true }

  // A script that would take a column's table away for good can't go ahead of one that needs it.
  needs_table = now is not :no_table
    and not role.allows(:no_table)
    and not @awaits(id, other => may_escape(other, [:no_table]))

  not @awaits(id, other => conflicts(role, other, [was], needs_table))
    or (always_leaves(role, now) and not @awaits(id, other => not keeps(other, now)))
    or not @awaits(id, other => conflicts(role, other, allowed_by(role), needs_table))
}

// Whether `other` could go first from one of these states, and then either leave them or change
// the outcome.
fn conflicts(role: Role, other: Role, states: [State], needs_table: Bool) -> Bool {
  states.any(state => {
    may_go_first(other, state, needs_table) and not commutes(role, other, state, states)
  })
}

fn commutes(role: Role, other: Role, state: State, states: [State]) -> Bool {
  (:stays(mine), :stays(theirs)) = (role, other) else return false
  (some(after_mine), some(after_theirs)) =
    (mine.after(state), theirs.after(state)) else return false
  states.has(after_theirs)
    and mine.after(after_theirs) is some(end)
    and theirs.after(after_mine) == end
}

fn allowed_by(role: Role) -> List<State> { State.all.filter(state => role.allows(state)) }

fn may_go_first(role: Role, state: State, needs_table: Bool) -> Bool {
  if not needs_table { return role.allows(state) }
  State.all.any(to => to is not :no_table and role.may_turn(state, to))
}

fn changes_nothing(role: Role) -> Bool {
  role is :stays(effect) and State.all.all(state => (effect.after(state) else state) == state)
}

fn always_leaves(role: Role, end: State) -> Bool {
  role is :stays(effect) and State.all.all(state => (effect.after(state) else end) == end)
}

fn keeps(role: Role, state: State) -> Bool {
  role is :stays(effect) and effect.after(state) == state
}
