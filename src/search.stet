// Looks for a working order when no sort gives one. It's a depth-first search, which can take
// exponential time, so it has a budget. What it finds is still rehearsed like any other order.
import ./bits
import ./effects { Effect, after_effect }
import ./puzzle { Position, Puzzle, Touch, effect_on }
import ./scripts { Script }

part proofs/search

// `found` has each pending script's position in the list that was given, in the order to run them.
pub type Outcome = found(List<Size>) | impossible | gave_up

// `was` says whether each table that the script touches existed before it.
data Move { script: Size, was: List<Bool>, before: ProofOnly<Position> }

// `state` has a bit for each script that's still to run, and then one for each table that exists.
// For each table, `waiting` counts the scripts that are still to run, by their effect on it.
type Board { touches: List<List<Touch>>, state: List<u64>, waiting: List<[Int; 6]> }
  claim every script in @touches { puzzle.is_well_formed(script, @waiting.size) }
  claim are_counts(@waiting, @touches, position_of(@state, @touches.size, @waiting.size).remaining)

// Of the working orders, finds the one that comes first going by the order of `pending`.
pub fn find_order(applied: [Script], pending: [Script], max_dead_ends: Size) -> Outcome {
  claim if result is :impossible {
    every order: List<Script> { not puzzle.is_solution(order, applied, pending) }
  }

  solve(puzzle.of(applied, pending) else return :impossible, max_dead_ends)
}

fn solve(take given: Puzzle, max_dead_ends: Size) -> Outcome {
  proved require every script in given.touches { puzzle.is_well_formed(script, given.exists.size) }
  claim if result is :impossible { not given.start().can_finish(given.touches) }

  spec touches = given.touches
  spec start = given.start()
  spec table_count = given.exists.size
  var board = Board.of(given)
  for table_id in 0..board.waiting.size {
    if board.is_stranded(table_id) { return :impossible }
  }

  var moves = List<Move>(), dead_ends = Set<List<u64>>(), from: Size = 0
  while board.next_remaining(0) is not none {
    // Every choice that's been passed over, here or on the way here, leads to no solution.
    invariant is_path(touches, start, moves, board.position())
    invariant none_wins_before(touches, board.position(), from)
    invariant are_dead_ends(dead_ends, touches, table_count)

    if board.next_runnable(from) is some(script) {
      moves.push(board.run(script))
      from = 0
      if not board.is_stranded_by(script) and not dead_ends.has(board.state) { continue }
    }

    // Back up to the latest choice that could have been a mistake.
    loop {
      invariant is_path(touches, start, moves, board.position())
      invariant not board.position().can_finish(touches)
      invariant are_dead_ends(dead_ends, touches, table_count)

      dead_ends.add(board.state)
      move = moves.pop() else return :impossible
      was_harmless = board.was_harmless(move)
      board.undo(move)
      from = move.script + 1
      if not was_harmless { break }
    }

    if dead_ends.size > max_dead_ends { return :gave_up }
  }

  :found(moves.map(move => move.script))
}

fn Board.of(take given: Puzzle) -> Board {
  proved require every script in given.touches { puzzle.is_well_formed(script, given.exists.size) }
  claim result.touches == given.touches and result.position() == given.start()

  Puzzle { touches, exists } = take given
  state = bits.all_clear(touches.size + exists.size)
  var board = Board { touches, state, waiting: List.filled(exists.size, [0; 6]) }
  for script in 0..board.touches.size {
    invariant every at, is_left in board.position().remaining { is_left == (at < script) }

    board.set_remaining(script, true)
  }

  for table_id, is_there in exists {
    invariant every id in 0..table_id { board.position().exists[id] == exists[id] }

    board.set_exists(table_id, is_there)
  }

  board
}

fn Board.exists(self, table_id: Size) -> Bool {
  claim if table_id < @waiting.size { result == @position().exists[table_id] }

  bits.get(@state, @touches.size + table_id)
}

fn Board.set_exists(edit self, table_id: Size, exists: Bool) {
  proved require table_id < @waiting.size
  claim @touches == old @touches and @waiting.size == old @waiting.size
  claim @position().remaining == (old @position()).remaining
  claim @position().exists == (old @position()).exists.with_item_at(table_id, exists)

  bits.set(edit @state, @touches.size + table_id, exists)
}

fn Board.set_remaining(edit self, script: Size, is_remaining: Bool) {
  proved require script < @touches.size and @position().remaining[script] != is_remaining
  claim @touches == old @touches and @waiting.size == old @waiting.size
  claim @position().remaining == (old @position()).remaining.with_item_at(script, is_remaining)
  claim @position().exists == (old @position()).exists

  spec before = @position()
  spec remaining = before.remaining.with_item_at(script, is_remaining)
  bits.set(edit @state, script, is_remaining)
  prove position_of(@state, @touches.size, @waiting.size).remaining == remaining
  add_to_counts(edit @waiting, @touches[script], if is_remaining { 1 } else { -1 })
  prove every id in 0..@waiting.size {
    every effect: Effect {
      @waiting[id][Int(effect)] == count_waiting(@touches, remaining, id, effect)
    }
  } by {
    one_script_changes_one_count(@touches, before.remaining, script, id, effect)
  }
}

fn add_to_counts(edit waiting: List<[Int; 6]>, script: [Touch], change: Int) {
  proved require puzzle.is_well_formed(script, waiting.size)
  claim waiting.size == old waiting.size
  claim every id in 0..waiting.size {
    every effect: Effect {
      waiting[id][Int(effect)]
        == (old waiting)[id][Int(effect)] + if effect_on(script, id) == effect { change } else { 0 }
    }
  }

  for touch in script { waiting[touch.table_id][Int(touch.effect)] += change }
}

fn Board.next_remaining(self, from: Size) -> Size? {
  claim if result is some(script) {
    from <= script < @touches.size and @position().remaining[script]
  }

  claim every script in from..(result else @touches.size) { not @position().remaining[script] }

  bits.first_set(@state, from, @touches.size)
}

fn Board.next_runnable(self, from: Size) -> Size? {
  claim if result is some(script) { @position().can_run(@touches, script) }
  claim every script in from..(result else @touches.size) {
    not @position().can_run(@touches, script)
  }

  var at = from
  while @next_remaining(at) is some(script) {
    if @is_ready(script) { return script }
    at = script + 1
  }

  none
}

fn Board.is_ready(self, script: Size) -> Bool {
  proved require script < @touches.size and @position().remaining[script]
  claim result == @position().can_run(@touches, script)

  @touches[script].all(touch => touch.effect.can_follow(@exists(touch.table_id)))
}

fn Board.run(edit self, script: Size) -> Move {
  proved require @position().can_run(@touches, script)
  claim @touches == old @touches and @waiting.size == old @waiting.size
  claim result.script == script and result.before == old @position()
  claim is_move(@touches, result, @position())

  spec before = @position()
  was = @touches[script].map(touch => @exists(touch.table_id))
  @set_remaining(script, false)
  for at in 0..was.size {
    invariant @position().remaining == before.remaining.with_item_at(script, false)
    invariant every touch in @touches[script][..at] {
      @position().exists[touch.table_id] == touch.effect.leaves
    }

    invariant every id, existed in before.exists {
      effect_on(@touches[script], id) is not none or @position().exists[id] == existed
    }

    touch = @touches[script][at]
    @set_exists(touch.table_id, touch.effect.leaves)
  }

  Move { script, was, before: proof_only(before) }
}

fn Board.undo(edit self, move: Move) {
  proved require is_move(@touches, move, @position())
  claim @touches == old @touches and @waiting.size == old @waiting.size
  claim @position() == move.before

  @set_remaining(move.script, true)
  for at, existed in move.was {
    invariant every touch in @touches[move.script][..at] {
      @position().exists[touch.table_id] == move.before.exists[touch.table_id]
    }

    invariant every id, it in move.before.exists {
      effect_on(@touches[move.script], id) is not none or @position().exists[id] == it
    }

    @set_exists(@touches[move.script][at].table_id, existed)
  }
}

fn Board.awaits(self, table_id: Size, is_wanted: fn(Effect) -> Bool) -> Bool {
  proved require table_id < @waiting.size
  claim result == any script, is_left in @position().remaining {
    is_left and effect_on(@touches[script], table_id) is some(effect) and is_wanted(effect)
  }

  Effect.all.any(effect => @waiting[table_id][Int(effect)] > 0 and is_wanted(effect))
}

// Whether a script needs the table created or dropped, and no script is left that could do it.
fn Board.is_stranded(self, table_id: Size) -> Bool {
  proved require table_id < @waiting.size
  claim if result { not @position().can_finish(@touches) }

  exists = @exists(table_id)
  is_stranded = @awaits(table_id, effect => not effect.can_follow(exists))
    and not @awaits(table_id, effect => effect.can_follow(exists) and effect.leaves != exists)

  prove every stuck in 0..@touches.size {
    if is_stuck(@touches, @position(), table_id, stuck) { not @position().can_finish(@touches) }
  } by {
    stuck_is_a_dead_end(@touches, @position(), table_id, stuck)
  }

  is_stranded
}

fn Board.is_stranded_by(self, script: Size) -> Bool {
  claim if result { not @position().can_finish(@touches) }

  @touches[script].any(touch => @is_stranded(touch.table_id))
}

// Whether any working order from before the latest move would still work with that move at its
// front. If so, a dead end after the move is also one before it.
fn Board.was_harmless(self, move: Move) -> Bool {
  proved require is_move(@touches, move, @position())
  claim if result and move.before.can_finish(@touches) { @position().can_finish(@touches) }

  for at, touch in @touches[move.script] {
    invariant every done in @touches[move.script][..at] {
      is_in_step(@touches, move.before, @position(), move.script, done.table_id)
    }

    (id, exists) = (touch.table_id, touch.effect.leaves)
    changed_nothing = touch.effect.needs == exists
    had_to_be_next = not @awaits(id, other => other.can_follow(move.was[at]))
    suits_all = not @awaits(id, other => not other.can_follow(exists) or other.leaves != exists)
    if not (changed_nothing or had_to_be_next or suits_all) { return false }
  }

  proof if move.before.can_finish(@touches) {
    harmless_script_can_go_first(@touches, move.before, @position(), move.script)
  }

  true
}
