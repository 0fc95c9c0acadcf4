// Why the search's shortcuts never rule out a puzzle that has a solution.
part of search

// The position that a board's state, or a dead end's key, stands for.
spec fn position_of(state: [u64], script_count: Int, item_count: Int) -> Position {
  opaque

  require script_count >= 0, item_count >= 0
  claim result.remaining.size == script_count and result.states.size == item_count
  claim every at, is_left in result.remaining { is_left == bits.is_set(state, at) }
  claim every id, it in result.states { it == state_at(state, script_count + 2 * id) }

  Position {
    remaining: range_list(0, script_count).map(at => bits.is_set(state, at)),
    states: range_list(0, item_count).map(id => state_at(state, script_count + 2 * id)),
  }
}

spec fn state_at(state: [u64], at: Int) -> State {
  state_from(bits.is_set(state, at), bits.is_set(state, at + 1))
}

spec fn role_on(script: [Touch], id: Int) -> Role? { touch_on(script, id)?.role }

spec fn count_of(counts: Map<Role, Int>, role: Role) -> Int { counts.get(role) else 0 }

spec fn Board.position(self) -> Position { position_of(@state, @touches.size, @waiting.size) }

spec fn is_waiting(
  touches: [List<Touch>],
  remaining: [Bool],
  script: Int,
  id: Int,
  role: Role,
) -> Bool {
  0 <= script < min(touches.size, remaining.size)
    and remaining[script]
    and role_on(touches[script], id) == role
}

spec fn count_waiting(touches: [List<Touch>], remaining: [Bool], id: Int, role: Role) -> Int {
  opaque

  claim (result > 0)
    == any script in 0..remaining.size { is_waiting(touches, remaining, script, id, role) }
  claim result >= 0

  range_list(0, remaining.size).count(script => is_waiting(touches, remaining, script, id, role))
}

spec fn are_counts(waiting: [Map<Role, Int>], touches: [List<Touch>], remaining: [Bool]) -> Bool {
  every id, counts in waiting {
    every role: Role {
      count_of(counts, role) == count_waiting(touches, remaining, id, role)
    }
  }
}

proof fn one_script_changes_one_count(
  touches: [List<Touch>],
  remaining: [Bool],
  script: Int,
  id: Int,
  role: Role,
) {
  require 0 <= script < touches.size, remaining.size == touches.size

  spec flipped = remaining.with_item_at(script, not remaining[script])
  spec change = if remaining[script] { -1 } else { 1 }
  claim count_waiting(touches, flipped, id, role)
    == count_waiting(touches, remaining, id, role)
      + if role_on(touches[script], id) == role { change } else { 0 }

  unfold count_waiting(touches, flipped, id, role)
  unfold count_waiting(touches, remaining, id, role)
}

// The item is in one of these states. Some script can't run with it in any of them, and none could
// get it out of them.
spec fn is_stuck(
  touches: [List<Touch>],
  now: Position,
  id: Int,
  states: [State],
  stuck: Int,
) -> Bool {
  0 <= id < now.states.size
    and 0 <= stuck < now.remaining.size
    and now.remaining.size == touches.size
    and now.remaining[stuck]
    and states.has(now.states[id])
    and role_on(touches[stuck], id) is some(needy)
    and (every state in states { not needy.allows(state) })
    and every script, is_left in now.remaining {
      not (is_left and role_on(touches[script], id) is some(role) and may_escape(role, states))
    }
}

// Running this script next leads to a solution.
spec fn wins(touches: [List<Touch>], now: Position, script: Int) -> Bool {
  now.can_run(touches, script) and now.after(touches, script).can_finish(touches)
}

spec fn first_win(touches: [List<Touch>], now: Position) -> Int? {
  opaque

  claim if result is some(script) { wins(touches, now, script) }
  claim if result is none {
    every script in 0..now.remaining.size { not wins(touches, now, script) }
  }

  range_list(0, now.remaining.size).first_where(script => wins(touches, now, script))
}

proof fn script_turns_its_items(script: [Touch], states: [State], id: Int) {
  require 0 <= id < states.size, puzzle.is_well_formed(script, states.size)
  claim if after_script(script, states, id) is some(next) {
    match role_on(script, id) {
      some(role) => role.may_turn(states[id], next)
      none => next == states[id]
    }
  }
}

proof fn stuck_is_a_dead_end(
  touches: [List<Touch>],
  now: Position,
  id: Int,
  states: [State],
  stuck: Int,
) {
  require is_stuck(touches, now, id, states, stuck)
  require every script in touches { puzzle.is_well_formed(script, now.states.size) }
  decreases now.left()
  claim not now.can_finish(touches)

  if first_win(touches, now) is some(script) {
    prove after_script(touches[script], now.states, id) is some(next) and states.has(next) by {
      script_turns_its_items(touches[script], now.states, id)
    }

    stuck_is_a_dead_end(touches, now.after(touches, script), id, states, stuck)
  }
}

// Some script that's still to run has a role at the item that's wanted.
spec fn is_awaited(
  touches: [List<Touch>],
  remaining: [Bool],
  id: Int,
  is_wanted: fn(Role) -> Bool,
) -> Bool {
  any script in 0..min(touches.size, remaining.size) {
    remaining[script] and role_on(touches[script], id) is some(role) and is_wanted(role)
  }
}

// The role can't do without the item's table, and nothing that's still to run would bring it back.
spec fn needs_its_table(touches: [List<Touch>], remaining: [Bool], id: Int, role: Role) -> Bool {
  not role.allows(:no_table)
    and not is_awaited(touches, remaining, id, other => may_escape(other, [:no_table]))
}

// While the item is in one of these states, any script that may go first keeps it in them, and
// has the same outcome as if it went second.
spec fn can_pass(
  touches: [List<Touch>],
  remaining: [Bool],
  id: Int,
  role: Role,
  states: [State],
) -> Bool {
  needs_table = needs_its_table(touches, remaining, id, role)
  not is_awaited(touches, remaining, id, other => conflicts(role, other, states, needs_table))
}

// A script with this role took the item from `was` to `now`. One of four things lets it go ahead of
// all those that remain.
spec fn is_harmless(
  touches: [List<Touch>],
  remaining: [Bool],
  id: Int,
  role: Role,
  was: State,
  now: State,
) -> Bool {
  changes_nothing(role)
    or (always_leaves(role, now)
      and not is_awaited(touches, remaining, id, other => not keeps(other, now)))
    or can_pass(touches, remaining, id, role, [was])
    or can_pass(touches, remaining, id, role, allowed_by(role))
}

// `late` is a position in which the script is still to run, and `early` is what it would be if the
// script had been run at the front. What makes it harmless to an item keeps the two in step there.
spec fn is_in_step(
  touches: [List<Touch>],
  late: Position,
  early: Position,
  script: Int,
  id: Int,
) -> Bool {
  require 0 <= id < min(late.states.size, early.states.size), 0 <= script < touches.size

  (was, now) = (late.states[id], early.states[id])
  role = role_on(touches[script], id) else return now == was
  if changes_nothing(role) { return now == was }
  (always_leaves(role, now) and is_kept(touches, early, id))
    or is_passing(touches, late, early, script, id, [was])
    or is_passing(touches, late, early, script, id, allowed_by(role))
}

spec fn is_kept(touches: [List<Touch>], now: Position, id: Int) -> Bool {
  opaque
  now.states.get(id) is some(state)
    and not is_awaited(touches, now.remaining, id, other => not keeps(other, state))
}

spec fn is_passing(
  touches: [List<Touch>],
  late: Position,
  early: Position,
  script: Int,
  id: Int,
  states: [State],
) -> Bool {
  opaque
  0 <= script < touches.size
    and 0 <= id < min(late.states.size, early.states.size)
    and role_on(touches[script], id) is some(role)
    and states.has(late.states[id])
    and after_script(touches[script], late.states, id) == early.states[id]
    and can_pass(touches, early.remaining, id, role, states)
}

spec fn are_in_step(touches: [List<Touch>], late: Position, early: Position, script: Int) -> Bool {
  0 <= script < touches.size
    and late.remaining.size == touches.size
    and late.remaining[script]
    and early.remaining == late.remaining.with_item_at(script, false)
    and early.states.size == late.states.size
    and (every it in touches { puzzle.is_well_formed(it, late.states.size) })
    and every id in 0..late.states.size { is_in_step(touches, late, early, script, id) }
}

// A script that wins from `late` doesn't take away for good a table that `script` needs.
proof fn winner_may_go_first(
  touches: [List<Touch>],
  late: Position,
  early: Position,
  script: Int,
  next: Int,
  id: Int,
) {
  require are_in_step(touches, late, early, script), 0 <= id < late.states.size
  require wins(touches, late, next), next != script
  claim if role_on(touches[script], id) is some(role)
      and role_on(touches[next], id) is some(other) {
    may_go_first(other, late.states[id], needs_its_table(touches, early.remaining, id, role))
  }

  later = late.after(touches, next)
  if role_on(touches[script], id) is some(role)
      and needs_its_table(touches, early.remaining, id, role)
      and later.states[id] == :no_table {
    stuck_is_a_dead_end(touches, later, id, [:no_table], script)
  }
}

// If the script touches an item that the winner touches, the two leave it where it is, unless the
// script changes nothing.
proof fn winner_meets_no_move(
  touches: [List<Touch>],
  late: Position,
  early: Position,
  script: Int,
  next: Int,
  id: Int,
) {
  require are_in_step(touches, late, early, script), 0 <= id < late.states.size
  require wins(touches, late, next), next != script
  claim if role_on(touches[script], id) is some(role)
      and role_on(touches[next], id) is some(other) {
    role is :stays(_) and (other is :stays(_) or early.states[id] == late.states[id])
  }

  winner_may_go_first(touches, late, early, script, next, id)
  prove is_in_step(touches, late, early, script, id) and early.remaining[next]
}

proof fn winner_keeps_in_step(
  touches: [List<Touch>],
  late: Position,
  early: Position,
  script: Int,
  next: Int,
  id: Int,
) {
  require are_in_step(touches, late, early, script), 0 <= id < late.states.size
  require wins(touches, late, next), next != script
  claim after_script(touches[next], early.states, id) is not none
  claim is_in_step(touches, late.after(touches, next), early.after(touches, next), script, id)

  if touch_on(touches[next], id) is some(theirs) and theirs.role is :moves(_, _) {
    winner_meets_no_move(touches, late, early, script, next, theirs.source)
  }

  if role_on(touches[script], id) is some(role) and not changes_nothing(role) {
    passed_script_keeps_in_step(touches, late, early, script, next, id, [late.states[id]])
    passed_script_keeps_in_step(touches, late, early, script, next, id, allowed_by(role))
    settled_item_stays_so(touches, early, next, id)
  }
}

proof fn settled_item_stays_so(touches: [List<Touch>], now: Position, next: Int, id: Int) {
  require 0 <= next < touches.size, now.remaining.size == touches.size, now.remaining[next]
  require 0 <= id < now.states.size, puzzle.is_well_formed(touches[next], now.states.size)
  claim if is_kept(touches, now, id) {
    after_script(touches[next], now.states, id) == now.states[id]
      and is_kept(touches, now.after(touches, next), id)
  }
}

proof fn passed_script_keeps_in_step(
  touches: [List<Touch>],
  late: Position,
  early: Position,
  script: Int,
  next: Int,
  id: Int,
  states: [State],
) {
  require are_in_step(touches, late, early, script), 0 <= id < late.states.size
  require wins(touches, late, next), next != script

  spec later = late.after(touches, next)
  spec earlier = early.after(touches, next)
  claim if is_passing(touches, late, early, script, id, states) {
    after_script(touches[next], early.states, id) is not none
      and is_passing(touches, later, earlier, script, id, states)
  }

  some(mine) = touch_on(touches[script], id) else return
  if not is_passing(touches, late, early, script, id, states) { return }

  fewer_scripts_still_pass(touches, early.remaining, next, id, mine.role, states)
  prove early.remaining[next] and after_script(touches[next], late.states, id) == later.states[id]
  if role_on(touches[next], id) is some(other) {
    winner_may_go_first(touches, late, early, script, next, id)
    prove commutes(mine.role, other, late.states[id], states)
  } else if mine.role is :moves(_, _) {
    winner_meets_no_move(touches, late, early, script, next, mine.source)
  }
}

proof fn fewer_scripts_still_pass(
  touches: [List<Touch>],
  remaining: [Bool],
  gone: Int,
  id: Int,
  role: Role,
  states: [State],
) {
  require 0 <= gone < remaining.size
  claim if can_pass(touches, remaining, id, role, states) {
    can_pass(touches, remaining.with_item_at(gone, false), id, role, states)
  }
}

proof fn harmless_script_can_go_first(
  touches: [List<Touch>],
  late: Position,
  early: Position,
  script: Int,
) {
  require are_in_step(touches, late, early, script), late.can_finish(touches)
  decreases late.left()
  claim early.can_finish(touches)

  if first_win(touches, late) is some(next) {
    later = late.after(touches, next)
    if next == script { return }

    earlier = early.after(touches, next)
    prove every id in 0..late.states.size {
      after_script(touches[next], early.states, id) is not none
        and is_in_step(touches, later, earlier, script, id)
    } by {
      winner_keeps_in_step(touches, late, early, script, next, id)
    }

    harmless_script_can_go_first(touches, later, earlier, script)
  }
}

// The move led from its `before` to `now`, and has what's needed to undo it.
spec fn is_move(touches: [List<Touch>], move: Move, now: Position) -> Bool {
  before = move.before
  before.remaining.size == touches.size
    and before.can_run(touches, move.script)
    and now == before.after(touches, move.script)
    and move.was.size == touches[move.script].size
    and every at, touch in touches[move.script] { before.states.get(touch.id) == move.was[at] }
}

spec fn none_wins_before(touches: [List<Touch>], now: Position, end: Int) -> Bool {
  every script in 0..end { not wins(touches, now, script) }
}

// The moves lead from `start` to `now`, and each script that they passed over leads nowhere.
spec fn is_path(touches: [List<Touch>], start: Position, moves: [Move], now: Position) -> Bool {
  opaque
  last = moves.last() else return now == start
  is_move(touches, last, now)
    and none_wins_before(touches, last.before, last.script)
    and is_path(touches, start, moves[..moves.size - 1], last.before)
}

spec fn are_dead_ends(keys: Set<List<u64>>, touches: [List<Touch>], item_count: Size) -> Bool {
  every key in keys {
    not position_of(key, touches.size, item_count).can_finish(touches)
  }
}
