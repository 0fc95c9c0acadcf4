// Why the search's shortcuts never rule out a puzzle that has a solution.
part of search

// The position that a board's state, or a dead end's key, stands for.
spec fn position_of(state: [u64], script_count: Int, table_count: Int) -> Position {
  opaque

  require script_count >= 0, table_count >= 0
  claim result.remaining.size == script_count and result.exists.size == table_count
  claim every at, is_left in result.remaining { is_left == bits.is_set(state, at) }
  claim every id, exists in result.exists { exists == bits.is_set(state, script_count + id) }

  Position {
    remaining: range_list(0, script_count).map(at => bits.is_set(state, at)),
    exists: range_list(0, table_count).map(id => bits.is_set(state, script_count + id)),
  }
}

spec fn Board.position(self) -> Position { position_of(@state, @touches.size, @waiting.size) }

spec fn is_waiting(
  touches: [List<Touch>],
  remaining: [Bool],
  script: Int,
  id: Int,
  effect: Effect,
) -> Bool {
  0 <= script < min(touches.size, remaining.size)
    and remaining[script]
    and effect_on(touches[script], id) == effect
}

spec fn count_waiting(touches: [List<Touch>], remaining: [Bool], id: Int, effect: Effect) -> Int {
  opaque

  claim (result > 0)
    == any script in 0..remaining.size { is_waiting(touches, remaining, script, id, effect) }
  claim result >= 0

  range_list(0, remaining.size).count(script => is_waiting(touches, remaining, script, id, effect))
}

spec fn are_counts(waiting: [[Int; 6]], touches: [List<Touch>], remaining: [Bool]) -> Bool {
  every id, counts in waiting {
    every effect: Effect {
      counts[Int(effect)] == count_waiting(touches, remaining, id, effect)
    }
  }
}

proof fn one_script_changes_one_count(
  touches: [List<Touch>],
  remaining: [Bool],
  script: Int,
  id: Int,
  effect: Effect,
) {
  require 0 <= script < touches.size, remaining.size == touches.size

  spec flipped = remaining.with_item_at(script, not remaining[script])
  spec change = if remaining[script] { -1 } else { 1 }
  claim count_waiting(touches, flipped, id, effect)
    == count_waiting(touches, remaining, id, effect)
      + if effect_on(touches[script], id) == effect { change } else { 0 }

  unfold count_waiting(touches, flipped, id, effect)
  unfold count_waiting(touches, remaining, id, effect)
}

spec fn allows(effect: Effect, exists: Bool) -> Bool { effect.needs != not exists }

// Some script can't run with the table as it is, and none that can would change it.
spec fn is_stuck(touches: [List<Touch>], now: Position, id: Int, stuck: Int) -> Bool {
  0 <= id < now.exists.size
    and 0 <= stuck < now.remaining.size
    and now.remaining.size == touches.size
    and now.remaining[stuck]
    and after_effect(effect_on(touches[stuck], id), now.exists[id]) is none
    and every script, is_left in now.remaining {
      not is_left
        or after_effect(effect_on(touches[script], id), now.exists[id]) != not now.exists[id]
    }
}

// Running this script next leads to a solution.
spec fn wins(touches: [List<Touch>], now: Position, script: Int) -> Bool {
  now.can_run(touches, script) and now.after(touches, script).can_finish(touches)
}

spec fn first_win(touches: [List<Touch>], now: Position) -> Int? {
  opaque

  claim if result is some(script) { wins(touches, now, script) }
  claim if result is none {
    every script in 0..now.remaining.size { not wins(touches, now, script) }
  }

  range_list(0, now.remaining.size).first_where(script => wins(touches, now, script))
}

proof fn stuck_is_a_dead_end(touches: [List<Touch>], now: Position, id: Int, stuck: Int) {
  require is_stuck(touches, now, id, stuck)
  decreases now.left()
  claim not now.can_finish(touches)

  if first_win(touches, now) is some(script) {
    stuck_is_a_dead_end(touches, now.after(touches, script), id, stuck)
  }
}

// `late` is a position in which the script is still to run, and `early` is what it would be if the
// script had been run at the front. At each table, one of three things keeps the two in step.
spec fn is_in_step(
  touches: [List<Touch>],
  late: Position,
  early: Position,
  script: Int,
  id: Int,
) -> Bool {
  require 0 <= id < min(late.exists.size, early.exists.size), 0 <= script < touches.size
  require early.remaining.size == touches.size

  some(effect) = effect_on(touches[script], id) else return early.exists[id] == late.exists[id]
  if effect.needs == effect.leaves { return early.exists[id] == late.exists[id] }
  had_to_be_next = every other, is_left in early.remaining {
    not (is_left and effect_on(touches[other], id) is some(it) and allows(it, late.exists[id]))
  }

  suits_all = every other, is_left in early.remaining {
    not is_left or after_effect(effect_on(touches[other], id), effect.leaves) == effect.leaves
  }

  early.exists[id] == effect.leaves and (had_to_be_next or suits_all)
}

proof fn harmless_script_can_go_first(
  touches: [List<Touch>],
  late: Position,
  early: Position,
  script: Int,
) {
  require 0 <= script < touches.size, late.remaining.size == touches.size, late.remaining[script]
  require early.remaining == late.remaining.with_item_at(script, false)
  require early.exists.size == late.exists.size
  require every id in 0..late.exists.size { is_in_step(touches, late, early, script, id) }
  require late.can_finish(touches)
  decreases late.left()
  claim early.can_finish(touches)

  if first_win(touches, late) is some(next) {
    later = late.after(touches, next)
    if next == script { return }

    earlier = early.after(touches, next)

    harmless_script_can_go_first(touches, later, earlier, script)
  }
}

// The move led from its `before` to `now`, and has what's needed to undo it.
spec fn is_move(touches: [List<Touch>], move: Move, now: Position) -> Bool {
  before = move.before
  before.remaining.size == touches.size
    and before.can_run(touches, move.script)
    and now == before.after(touches, move.script)
    and move.was.size == touches[move.script].size
    and every at, touch in touches[move.script] {
      before.exists.get(touch.table_id) == move.was[at]
    }
}

spec fn none_wins_before(touches: [List<Touch>], now: Position, end: Int) -> Bool {
  every script in 0..end { not wins(touches, now, script) }
}

// The moves lead from `start` to `now`, and each script that they passed over leads nowhere.
spec fn is_path(touches: [List<Touch>], start: Position, moves: [Move], now: Position) -> Bool {
  opaque
  last = moves.last() else return now == start
  is_move(touches, last, now)
    and none_wins_before(touches, last.before, last.script)
    and is_path(touches, start, moves[..moves.size - 1], last.before)
}

spec fn are_dead_ends(keys: Set<List<u64>>, touches: [List<Touch>], table_count: Size) -> Bool {
  every key in keys {
    not position_of(key, touches.size, table_count).can_finish(touches)
  }
}
