// Looks for a working order when no sort gives one. It's a depth-first search, which can take
// exponential time, so it has a budget. What it finds is still rehearsed like any other order.
import ./bits
import ./effects { Effect }
import ./puzzle { Puzzle, Touch }
import ./scripts { Script }

// `found` has each pending script's position in the list that was given, in the order to run them.
pub type Outcome = found(List<Size>) | impossible | gave_up

// `was` says whether each table that the script touches existed before it.
data Move { script: Size, was: List<Bool> }

// `state` has a bit for each script that's still to run, and then one for each table that exists.
// For each table, `waiting` counts the scripts that are still to run, by their effect on it.
type Board { touches: List<List<Touch>>, state: List<u64>, waiting: List<[Int; 6]> }

// Of the working orders, finds the one that comes first going by the order of `pending`.
pub fn find_order(applied: [Script], pending: [Script], max_dead_ends: Size) -> Outcome {
  solve(puzzle.of(applied, pending) else return :impossible, max_dead_ends)
}

fn solve(take given: Puzzle, max_dead_ends: Size) -> Outcome {
  var board = Board.of(given)
  for table_id in 0..board.waiting.size {
    if board.is_stranded(table_id) { return :impossible }
  }

  var moves = List<Move>(), dead_ends = Set<List<u64>>(), from: Size = 0
  while board.next_remaining(0) is not none {
    if board.next_runnable(from) is some(script) {
      moves.push(board.run(script))
      from = 0
      if not board.is_stranded_by(script) and not dead_ends.has(board.state) { continue }
    }

    // Back up to the latest choice that could have been a mistake.
    loop {
      dead_ends.add(board.state)
      move = moves.pop() else return :impossible
      was_harmless = board.was_harmless(move)
      board.undo(move)
      from = move.script + 1
      if not was_harmless { break }
    }

    if dead_ends.size > max_dead_ends { return :gave_up }
  }

  :found(moves.map(move => move.script))
}

fn Board.of(take given: Puzzle) -> Board {
  Puzzle { touches, exists } = take given
  state = bits.all_clear(touches.size + exists.size)
  var board = Board { touches, state, waiting: List.filled(exists.size, [0; 6]) }
  for script in 0..board.touches.size { board.set_remaining(script, true) }
  for table_id, is_there in exists { board.set_exists(table_id, is_there) }
  board
}

fn Board.exists(self, table_id: Size) -> Bool { bits.get(@state, @touches.size + table_id) }

fn Board.set_exists(edit self, table_id: Size, exists: Bool) {
  bits.set(edit @state, @touches.size + table_id, exists)
}

fn Board.set_remaining(edit self, script: Size, is_remaining: Bool) {
  bits.set(edit @state, script, is_remaining)
  for touch in @touches[script] {
    @waiting[touch.table_id][Int(touch.effect)] += if is_remaining { 1 } else { -1 }
  }
}

fn Board.next_remaining(self, from: Size) -> Size? { bits.first_set(@state, from, @touches.size) }

fn Board.next_runnable(self, from: Size) -> Size? {
  var at = from
  while @next_remaining(at) is some(script) {
    if @touches[script].all(touch => touch.effect.can_follow(@exists(touch.table_id))) {
      return script
    }

    at = script + 1
  }

  none
}

fn Board.run(edit self, script: Size) -> Move {
  was = @touches[script].map(touch => @exists(touch.table_id))
  @set_remaining(script, false)
  for at in 0..was.size {
    touch = @touches[script][at]
    @set_exists(touch.table_id, touch.effect.leaves)
  }

  Move { script, was }
}

fn Board.undo(edit self, move: Move) {
  @set_remaining(move.script, true)
  for at, existed in move.was { @set_exists(@touches[move.script][at].table_id, existed) }
}

fn Board.awaits(self, table_id: Size, is_wanted: fn(Effect) -> Bool) -> Bool {
  Effect.all.any(effect => @waiting[table_id][Int(effect)] > 0 and is_wanted(effect))
}

// Whether a script needs the table created or dropped, and no script is left that could do it.
fn Board.is_stranded(self, table_id: Size) -> Bool {
  exists = @exists(table_id)
  @awaits(table_id, effect => not effect.can_follow(exists))
    and not @awaits(table_id, effect => effect.can_follow(exists) and effect.leaves != exists)
}

fn Board.is_stranded_by(self, script: Size) -> Bool {
  @touches[script].any(touch => @is_stranded(touch.table_id))
}

// Whether any working order from before the latest move would still work with that move at its
// front. If so, a dead end after the move is also one before it.
fn Board.was_harmless(self, move: Move) -> Bool {
  for at, touch in @touches[move.script] {
    (id, exists) = (touch.table_id, touch.effect.leaves)
    changed_nothing = touch.effect.needs == exists
    had_to_be_next = not @awaits(id, other => other.can_follow(move.was[at]))
    suits_all = not @awaits(id, other => not other.can_follow(exists) or other.leaves != exists)
    if not (changed_nothing or had_to_be_next or suits_all) { return false }
  }

  true
}
