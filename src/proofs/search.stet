// Why the search's shortcuts never rule out a puzzle that has a solution.
part of search

// The position that a board's state, or a dead end's key, stands for.
spec fn position_of(state: [u64], script_count: Int, item_count: Int) -> Position {
  opaque

  require script_count >= 0, item_count >= 0
  claim result.remaining.size == script_count and result.states.size == item_count
  claim every at, is_left in result.remaining { is_left == bits.is_set(state, at) }
  claim every id, it in result.states { it == state_at(state, script_count + 2 * id) }

  Position {
    remaining: range_list(0, script_count).map(at => bits.is_set(state, at)),
    states: range_list(0, item_count).map(id => state_at(state, script_count + 2 * id)),
  }
}

spec fn state_at(state: [u64], at: Int) -> State {
  state_from(bits.is_set(state, at), bits.is_set(state, at + 1))
}

spec fn role_on(script: [Touch], id: Int) -> Role? { touch_on(script, id)?.role }

spec fn count_of(counts: Map<Role, Int>, role: Role) -> Int { counts.get(role) else 0 }

spec fn Board.position(self) -> Position { position_of(@state, @touches.size, @waiting.size) }

spec fn is_waiting(
  touches: [List<Touch>],
  remaining: [Bool],
  script: Int,
  id: Int,
  role: Role,
) -> Bool {
  0 <= script < min(touches.size, remaining.size)
    and remaining[script]
    and role_on(touches[script], id) == role
}

spec fn count_waiting(touches: [List<Touch>], remaining: [Bool], id: Int, role: Role) -> Int {
  opaque

  claim (result > 0)
    == any script in 0..remaining.size { is_waiting(touches, remaining, script, id, role) }
  claim result >= 0

  range_list(0, remaining.size).count(script => is_waiting(touches, remaining, script, id, role))
}

spec fn are_counts(waiting: [Map<Role, Int>], touches: [List<Touch>], remaining: [Bool]) -> Bool {
  every id, counts in waiting {
    every role: Role {
      count_of(counts, role) == count_waiting(touches, remaining, id, role)
    }
  }
}

proof fn one_script_changes_one_count(
  touches: [List<Touch>],
  remaining: [Bool],
  script: Int,
  id: Int,
  role: Role,
) {
  require 0 <= script < touches.size, remaining.size == touches.size

  spec flipped = remaining.with_item_at(script, not remaining[script])
  spec change = if remaining[script] { -1 } else { 1 }
  claim count_waiting(touches, flipped, id, role)
    == count_waiting(touches, remaining, id, role)
      + if role_on(touches[script], id) == role { change } else { 0 }

  unfold count_waiting(touches, flipped, id, role)
  unfold count_waiting(touches, remaining, id, role)
}

// The item is in one of these states. Some script can't run with it in any of them, and none could
// get it out of them.
spec fn is_stuck(
  touches: [List<Touch>],
  now: Position,
  id: Int,
  states: [State],
  stuck: Int,
) -> Bool {
  0 <= id < now.states.size
    and 0 <= stuck < now.remaining.size
    and now.remaining.size == touches.size
    and now.remaining[stuck]
    and states.has(now.states[id])
    and role_on(touches[stuck], id) is some(needy)
    and (every state in states { not needy.allows(state) })
    and every script, is_left in now.remaining {
      not (is_left and role_on(touches[script], id) is some(role) and may_escape(role, states))
    }
}

// Running this script next leads to a solution.
spec fn wins(touches: [List<Touch>], now: Position, script: Int) -> Bool {
  now.can_run(touches, script) and now.after(touches, script).can_finish(touches)
}

spec fn first_win(touches: [List<Touch>], now: Position) -> Int? {
  opaque

  claim if result is some(script) { wins(touches, now, script) }
  claim if result is none {
    every script in 0..now.remaining.size { not wins(touches, now, script) }
  }

  range_list(0, now.remaining.size).first_where(script => wins(touches, now, script))
}

proof fn stuck_is_a_dead_end(
  touches: [List<Touch>],
  now: Position,
  id: Int,
  states: [State],
  stuck: Int,
) {
  require is_stuck(touches, now, id, states, stuck)
  decreases now.left()
  claim not now.can_finish(touches)

  if first_win(touches, now) is some(script) {
    stuck_is_a_dead_end(touches, now.after(touches, script), id, states, stuck)
  }
}

// `late` is a position in which the script is still to run, and `early` is what it would be if the
// script had been run at the front. At each item, one of three things keeps the two in step.
spec fn is_in_step(
  touches: [List<Touch>],
  late: Position,
  early: Position,
  script: Int,
  id: Int,
) -> Bool {
  require 0 <= id < min(late.states.size, early.states.size), 0 <= script < touches.size
  require early.remaining.size == touches.size

  role = role_on(touches[script], id) else return early.states[id] == late.states[id]
  if changes_nothing(role) { return early.states[id] == late.states[id] }
  had_to_be_next = after_script(touches[script], late.states, id) == early.states[id]
    and every other, is_left in early.remaining {
      not (is_left and role_on(touches[other], id) is some(it) and it.allows(late.states[id]))
    }

  suits_all = always_leaves(role, early.states[id]) and every other, is_left in early.remaining {
    not (is_left and role_on(touches[other], id) is some(it) and not keeps(it, early.states[id]))
  }

  had_to_be_next or suits_all
}

proof fn harmless_script_can_go_first(
  touches: [List<Touch>],
  late: Position,
  early: Position,
  script: Int,
) {
  require 0 <= script < touches.size, late.remaining.size == touches.size, late.remaining[script]
  require early.remaining == late.remaining.with_item_at(script, false)
  require early.states.size == late.states.size
  require every id in 0..late.states.size { is_in_step(touches, late, early, script, id) }
  require late.can_finish(touches)
  decreases late.left()
  claim early.can_finish(touches)

  if first_win(touches, late) is some(next) {
    later = late.after(touches, next)
    if next == script { return }

    earlier = early.after(touches, next)

    harmless_script_can_go_first(touches, later, earlier, script)
  }
}

// The move led from its `before` to `now`, and has what's needed to undo it.
spec fn is_move(touches: [List<Touch>], move: Move, now: Position) -> Bool {
  before = move.before
  before.remaining.size == touches.size
    and before.can_run(touches, move.script)
    and now == before.after(touches, move.script)
    and move.was.size == touches[move.script].size
    and every at, touch in touches[move.script] { before.states.get(touch.id) == move.was[at] }
}

spec fn none_wins_before(touches: [List<Touch>], now: Position, end: Int) -> Bool {
  every script in 0..end { not wins(touches, now, script) }
}

// The moves lead from `start` to `now`, and each script that they passed over leads nowhere.
spec fn is_path(touches: [List<Touch>], start: Position, moves: [Move], now: Position) -> Bool {
  opaque
  last = moves.last() else return now == start
  is_move(touches, last, now)
    and none_wins_before(touches, last.before, last.script)
    and is_path(touches, start, moves[..moves.size - 1], last.before)
}

spec fn are_dead_ends(keys: Set<List<u64>>, touches: [List<Touch>], item_count: Size) -> Bool {
  every key in keys {
    not position_of(key, touches.size, item_count).can_finish(touches)
  }
}
