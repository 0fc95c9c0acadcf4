// Ordering the scripts as a puzzle, in which scripts and tables are only numbers. The search works
// on this, and the proofs here show that it has a solution if any order works.
import ./effects { Effect, after_effect, after_steps }
import ./rehearsal
import ./scripts { Script, all_steps }

part proofs/puzzle

pub data Touch { table_id: Size, effect: Effect }

// `touches` has a list for each pending script, and `exists` says how the applied ones left each
// table.
pub data Puzzle { touches: List<List<Touch>>, exists: List<Bool> }

// Says whether each script is still to run, and whether each table exists.
pub spec data Position { remaining: List<Bool>, exists: List<Bool> }

pub spec fn Puzzle.start(self) -> Position {
  Position { remaining: @touches.map(_ => true), exists: @exists }
}

// No script touches a table twice, or one that the puzzle doesn't have.
pub spec fn is_well_formed(script: [Touch], table_count: Int) -> Bool {
  every at, touch in script {
    touch.table_id < table_count
      and effect_on(script, touch.table_id) == touch.effect
      and every earlier in 0..at { script[earlier].table_id != touch.table_id }
  }
}

pub spec fn effect_on(script: [Touch], table_id: Int) -> Effect? {
  opaque

  claim match result {
    some(effect) => any touch in script { touch.table_id == table_id and touch.effect == effect }
    none => every touch in script { touch.table_id != table_id }
  }

  script.first_where(touch => touch.table_id == table_id)?.effect
}

pub spec fn Position.can_run(self, touches: [List<Touch>], script: Int) -> Bool {
  0 <= script < min(touches.size, @remaining.size)
    and @remaining[script]
    and every id, exists in @exists {
      after_effect(effect_on(touches[script], id), exists) is not none
    }
}

pub spec fn Position.after(self, touches: [List<Touch>], script: Int) -> Position {
  opaque

  require 0 <= script < min(touches.size, @remaining.size)
  claim result.remaining == @remaining.with_item_at(script, false)
  claim result.exists.size == @exists.size and every id, exists in @exists {
    result.exists[id] == (effect_on(touches[script], id)?.leaves else exists)
  }

  Position {
    remaining: @remaining.with_item_at(script, false),
    exists: range_list(0, @exists.size)
      .map(id => effect_on(touches[script], id)?.leaves else @exists[id]),
  }
}

pub spec fn Position.left(self) -> Int { @remaining.count(is_left => is_left) }

// Whether the remaining scripts can all be run, in some order.
pub spec fn Position.can_finish(self, touches: [List<Touch>]) -> Bool {
  opaque

  decreases @left()

  not @remaining.has(true) or any script in 0..@remaining.size {
    @can_run(touches, script) and @after(touches, script).can_finish(touches)
  }
}

// Some order of the pending scripts works, when it's run after the applied ones.
pub spec fn is_solution(order: [Script], applied: [Script], pending: [Script]) -> Bool {
  is_permutation(order, pending) and rehearsal.works(all_steps(applied + order))
}

// Returns none if the applied scripts fail, or a pending one fails wherever it's put.
pub fn of(applied: [Script], pending: [Script]) -> Puzzle? {
  claim if result is some(puzzle) {
    puzzle.touches.size == pending.size
      and every script in puzzle.touches { is_well_formed(script, puzzle.exists.size) }
  }

  // Nothing that works is lost on the way.
  claim every order: List<Script> {
    if is_solution(order, applied, pending) {
      result is some(puzzle) and puzzle.start().can_finish(puzzle.touches)
    }
  }

  before = summarize_applied(applied) else {
    prove every order: List<Script> { not is_solution(order, applied, pending) } by {
      failed_history_is_final(order, applied, pending)
    }

    return none
  }

  var summaries = List<Map<Text, Effect>>()
  for at, script in pending {
    invariant summaries.size == at
    invariant every done, summary in summaries { effects.is_summary(summary, pending[done].steps) }

    summary = effects.summarize(script.steps) else {
      prove every order: List<Script> { not is_solution(order, applied, pending) } by {
        hopeless_script_is_final(order, applied, pending, script)
      }

      return none
    }

    summaries.push(summary)
  }

  ids = number_tables(summaries)
  names = ids.keys()
  puzzle = Puzzle {
    touches: summaries.map(summary => touches_of(summary, ids)),
    exists: names.map(name => before.get(name) is some(last) and last.leaves),
  }

  // Table by table, the puzzle says just what the scripts do.
  prove describes(puzzle.touches, pending, names) and is_after(puzzle.exists, applied, names)
  prove every order: List<Script> {
    if is_solution(order, applied, pending) { puzzle.start().can_finish(puzzle.touches) }
  } by {
    solution_solves_puzzle(puzzle, names, order, applied, pending)
  }

  puzzle
}

fn summarize_applied(applied: [Script]) -> Map<Text, Effect>? {
  claim if result is some(summary) {
    every name: Text {
      after_steps(all_steps(applied), name, false) == (summary.get(name)?.leaves else false)
    }
  }

  claim if result is none {
    any name: Text { after_steps(all_steps(applied), name, false) is none }
  }

  summary = try effects.summarize(scripts.steps_of(applied))
  if summary.any((_, effect) => not effect.can_follow(false)) { none } else { summary }
}

spec fn is_numbering(ids: Map<Text, Size>) -> Bool {
  every at, entry in ids.entry_list() { entry.value == at }
}

// A table that no script needs to be there or gone, such as most views, can't stop any order. It's
// left out, since it would only multiply the search's dead ends.
fn number_tables(summaries: [Map<Text, Effect>]) -> Map<Text, Size> {
  claim is_numbering(result)

  var ids = Map<Text, Size>()
  for summary in summaries {
    for name, effect in summary {
      if effect.needs is not none and not ids.has(name) { ids[name] = ids.size }
    }
  }

  ids
}

fn touches_of(summary: Map<Text, Effect>, ids: Map<Text, Size>) -> List<Touch> {
  proved require is_numbering(ids)
  claim is_well_formed(result, ids.size)
  claim every id, entry in ids.entry_list() { effect_on(result, id) == summary.get(entry.key) }

  var touches = List<Touch>()
  entries = summary.entry_list().filter(entry => ids.has(entry.key))
  for at, entry in entries {
    invariant touches.size == at
    invariant every done, touch in touches {
      touch.table_id < ids.size
        and ids.entry_list()[touch.table_id].key == entries[done].key
        and touch.effect == entries[done].value
    }

    touches.push(Touch { table_id: ids[entry.key], effect: entry.value })
  }

  touches
}

// `names` has the name of each table.
spec fn describes(touches: [List<Touch>], pending: [Script], names: [Text]) -> Bool {
  touches.size == pending.size and every at, script in pending {
    every id, name in names {
      every exists: Bool {
        after_steps(script.steps, name, exists) == after_effect(effect_on(touches[at], id), exists)
      }
    }
  }
}

spec fn is_after(exists: [Bool], done: [Script], names: [Text]) -> Bool {
  exists.size == names.size
    and every id, name in names { after_steps(all_steps(done), name, false) == exists[id] }
}
