// Looks for a working order when no sort gives one. It's a depth-first search, which can take
// exponential time, so it has a budget. What it finds is still rehearsed like any other order.
import bitset { BitSet }
import ./effects { Effect }
import ./puzzle { Puzzle, Touch }
import ./scripts { Script }

// `found` has each pending script's position in the list that was given, in the order to run them.
pub type Outcome = found(List<Size>) | impossible | gave_up

// `waiting` counts the scripts that are still to run, by their effect on the table.
data Table { exists: Bool = false, waiting: [Int; 6] = [0; 6] }

// `was` says whether each table that the script touches existed before it.
data Move { script: Size, was: List<Bool> }

type Search {
  touches: List<List<Touch>> = [],
  tables: List<Table> = [],
  remaining: BitSet = BitSet.new(),
  moves: List<Move> = [],
}

// Of the working orders, finds the one that comes first going by the order of `pending`.
pub fn find_order(applied: [Script], pending: [Script], max_dead_ends: Size) -> Outcome {
  var search = Search.of(puzzle.of(applied, pending) else return :impossible)
  if search.tables.any(it => it.is_stranded()) { return :impossible }

  var dead_ends = Set<List<u64>>(), from: Size = 0
  while not search.remaining.is_empty() {
    if search.next_runnable(from) is some(script) {
      search.run(script)
      from = 0
      if not search.is_stranded_by(script) and not dead_ends.has(search.key()) { continue }
    }

    // Back up to the latest choice that could have been a mistake.
    loop {
      dead_ends.add(search.key())
      move = search.moves.pop() else return :impossible
      was_harmless = search.was_harmless(move)
      search.undo(move)
      from = move.script + 1
      if not was_harmless { break }
    }

    if dead_ends.size > max_dead_ends { return :gave_up }
  }

  :found(search.moves.map(move => move.script))
}

fn Search.of(take given: Puzzle) -> Search {
  var tables = given.exists.map(exists => Table { exists }), remaining = BitSet.new()
  for script, touches in given.touches {
    for touch in touches { tables[touch.table_id].waiting[Int(touch.effect)] += 1 }
    remaining.add(script)
  }

  Search { touches: given.touches, tables, remaining }
}

fn Search.next_runnable(self, from: Size) -> Size? {
  for script in @remaining.iter_from(from) {
    if @touches[script].all(touch => touch.effect.can_follow(@tables[touch.table_id].exists)) {
      return script
    }
  }

  none
}

fn Search.run(edit self, script: Size) {
  @moves.push(Move { script, was: @touches[script].map(touch => @tables[touch.table_id].exists) })
  @remaining.remove(script)
  for touch in @touches[script] {
    @tables[touch.table_id].exists = touch.effect.leaves
    @tables[touch.table_id].waiting[Int(touch.effect)] -= 1
  }
}

fn Search.undo(edit self, move: Move) {
  @remaining.add(move.script)
  for at, touch in @touches[move.script] {
    @tables[touch.table_id].exists = move.was[at]
    @tables[touch.table_id].waiting[Int(touch.effect)] += 1
  }
}

// Identifies the state: which scripts remain, and which tables exist.
fn Search.key(self) -> List<u64> {
  var bits = copy @remaining
  for at, it in @tables {
    if it.exists { bits.add(@touches.size + at) }
  }

  copy bits.key()
}

fn Table.awaits(self, is_wanted: fn(Effect) -> Bool) -> Bool {
  Effect.all.any(effect => @waiting[Int(effect)] > 0 and is_wanted(effect))
}

// Whether a script needs the table created or dropped, and no script is left that could do it.
fn Table.is_stranded(self) -> Bool {
  @awaits(effect => not effect.can_follow(@exists))
    and not @awaits(effect => effect.can_follow(@exists) and effect.leaves != @exists)
}

fn Search.is_stranded_by(self, script: Size) -> Bool {
  @touches[script].any(touch => @tables[touch.table_id].is_stranded())
}

// Whether any working order from before the latest move would still work with that move at its
// front. If so, a dead end after the move is also one before it.
fn Search.was_harmless(self, move: Move) -> Bool {
  for at, touch in @touches[move.script] {
    it = @tables[touch.table_id]
    changed_nothing = touch.effect.needs == touch.effect.leaves
    had_to_be_next = not it.awaits(other => other.can_follow(move.was[at]))
    suits_all = not it.awaits(other => not other.can_follow(it.exists) or other.leaves != it.exists)
    if not (changed_nothing or had_to_be_next or suits_all) { return false }
  }

  true
}
