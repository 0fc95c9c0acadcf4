// Ordering the scripts as a puzzle, in which scripts, tables and columns are only numbers. The
// search works on this, and the proofs here show that it has a solution if any order works.
import ./effects { Effect, Followed, Item, Summary, after_steps, source_of }
import ./rehearsal { State, Step }
import ./scripts { Script, all_steps }

part proofs/puzzle

// What a script does with one item. A column moves if its table is renamed. Then `leaving` is the
// effect on what was here, and `arriving` the effect on what takes its place.
pub type Role = stays(Effect) | moves(leaving: Effect, arriving: Effect)

pub fn Role.allows(self, state: State) -> Bool {
  match self {
    :stays(effect) | :moves(effect, _) => effect.allows(state)
  }
}

// The item's state afterward, given its source's.
pub fn Role.brings(self, state: State) -> State? {
  match self {
    :stays(effect) | :moves(_, effect) => effect.after(state)
  }
}

// Whether the item could go from one state to the other, whatever its source's is.
pub fn Role.may_turn(self, from: State, to: State) -> Bool {
  match self {
    :stays(effect) => effect.after(from) == to
    :moves(leaving, arriving) =>
      leaving.allows(from) and State.all.any(state => arriving.after(state) == to)
  }
}

pub data Touch { id: Size, source: Size, role: Role }

// `touches` has a list for each pending script, and `states` says how the applied ones left each
// item.
pub data Puzzle { touches: List<List<Touch>>, states: List<State> }

// Says whether each script is still to run, and gives each item's state.
pub spec data Position { remaining: List<Bool>, states: List<State> }

pub spec fn Puzzle.start(self) -> Position {
  Position { remaining: @touches.map(_ => true), states: @states }
}

// No script touches an item twice, or one that the puzzle doesn't have. An item that stays is its
// own source, and no other's.
pub spec fn is_well_formed(script: [Touch], item_count: Int) -> Bool {
  every at, touch in script {
    touch.id < item_count
      and touch.source < item_count
      and touch_on(script, touch.id) == touch
      and (every earlier in 0..at { script[earlier].id != touch.id })
      and match touch.role {
        :stays(_) => touch.source == touch.id
        :moves(_, _) => touch_on(script, touch.source)?.role is some(:moves(_, _))
      }
  }
}

pub spec fn touch_on(script: [Touch], id: Int) -> Touch? {
  opaque

  claim match result {
    some(found) => found.id == id and script.has(found)
    none => every touch in script { touch.id != id }
  }

  script.first_where(touch => touch.id == id)
}

// An item's state after a script, or none if the script can't run because of it or its source.
pub spec fn after_script(script: [Touch], states: [State], id: Int) -> State? {
  state = try states.get(id)
  touch = touch_on(script, id) else return state
  if touch.role.allows(state) { touch.role.brings(try states.get(touch.source)) } else { none }
}

pub spec fn Position.can_run(self, touches: [List<Touch>], script: Int) -> Bool {
  0 <= script < min(touches.size, @remaining.size)
    and @remaining[script]
    and every id in 0..@states.size { after_script(touches[script], @states, id) is not none }
}

pub spec fn Position.after(self, touches: [List<Touch>], script: Int) -> Position {
  opaque

  require 0 <= script < min(touches.size, @remaining.size)
  claim result.remaining == @remaining.with_item_at(script, false)
  claim result.states.size == @states.size and every id, state in @states {
    result.states[id] == (after_script(touches[script], @states, id) else state)
  }

  Position {
    remaining: @remaining.with_item_at(script, false),
    states: range_list(0, @states.size)
      .map(id => after_script(touches[script], @states, id) else @states[id]),
  }
}

pub spec fn Position.left(self) -> Int { @remaining.count(is_left => is_left) }

// Whether the remaining scripts can all be run, in some order.
pub spec fn Position.can_finish(self, touches: [List<Touch>]) -> Bool {
  opaque

  decreases @left()

  not @remaining.has(true) or any script in 0..@remaining.size {
    @can_run(touches, script) and @after(touches, script).can_finish(touches)
  }
}

// Some order of the pending scripts works, when it's run after the applied ones.
pub spec fn is_solution(order: [Script], applied: [Script], pending: [Script]) -> Bool {
  is_permutation(order, pending) and rehearsal.works(all_steps(applied + order))
}

// Returns none if the applied scripts fail.
pub fn of(applied: [Script], pending: [Script]) -> Puzzle? {
  claim if result is some(puzzle) {
    puzzle.touches.size == pending.size
      and every script in puzzle.touches { is_well_formed(script, puzzle.states.size) }
  }

  // Nothing that works is lost on the way.
  claim every order: List<Script> {
    if is_solution(order, applied, pending) {
      result is some(puzzle) and puzzle.start().can_finish(puzzle.touches)
    }
  }

  followed = effects.columns_to_follow(scripts.steps_of(applied + pending))
  before = summarize_applied(applied, followed) else {
    prove every order: List<Script> { not is_solution(order, applied, pending) } by {
      failed_history_is_final(order, applied, pending)
    }

    return none
  }

  var summaries = List<Summary>()
  for at, script in pending {
    invariant summaries.size == at
    invariant every done, summary in summaries {
      effects.is_summary(summary, pending[done].steps, followed) and effects.is_one_to_one(summary)
    }

    summaries.push(effects.summarize(script.steps, followed))
  }

  ids = number_items(summaries)
  items = ids.keys()
  puzzle = Puzzle {
    touches: summaries.map(summary => touches_of(summary, ids)),
    states: items.map(item => before.get(item) else :no_table),
  }

  prove every at, script in pending {
    every id, item in items {
      is_touch_for(touch_on(puzzle.touches[at], id), script.steps, item, items)
    }
  } by {
    summary_describes_its_script(puzzle.touches[at], summaries[at], script.steps, followed, items)
  }

  // Item by item, the puzzle asks no more than the scripts do.
  prove describes(puzzle.touches, pending, items) and is_after(puzzle.states, applied, items)
  prove every order: List<Script> {
    if is_solution(order, applied, pending) { puzzle.start().can_finish(puzzle.touches) }
  } by {
    solution_solves_puzzle(puzzle, items, order, applied, pending)
  }

  puzzle
}

fn summarize_applied(applied: [Script], followed: Followed) -> Map<Item, State>? {
  claim if result is some(states) {
    every item: Item {
      if effects.is_followed(followed, item) {
        after_steps(all_steps(applied), item, :no_table) == (states.get(item) else :no_table)
      }
    }
  }

  claim if result is none {
    any item: Item { after_steps(all_steps(applied), item, :no_table) is none }
  }

  var states = Map<Item, State>()
  for item, change in effects.summarize(scripts.steps_of(applied), followed) {
    states[item] = try change.effect.after(:no_table)
  }

  states
}

spec fn is_numbering(ids: Map<Item, Size>) -> Bool {
  every at, entry in ids.entry_list() { entry.value == at }
}

// A table that no script needs to be there or gone, such as most views, can't stop any order. It's
// left out, since it would only multiply the search's dead ends.
fn number_items(summaries: [Summary]) -> Map<Item, Size> {
  claim is_numbering(result)
  claim every item, _ in result {
    any summary in summaries { summary.has(item) }
  }

  var ids = Map<Item, Size>()
  for summary in summaries {
    for item, change in summary {
      is_needed = item.column is not none
        or not (change.effect.allows(:present) and change.effect.allows(:no_table))
      if is_needed and not ids.has(item) { ids[item] = ids.size }
    }
  }

  ids
}

fn touches_of(summary: Summary, ids: Map<Item, Size>) -> List<Touch> {
  proved require is_numbering(ids) and effects.is_one_to_one(summary)
  claim is_well_formed(result, ids.size)
  claim every id, item in ids.keys() {
    is_touch_in(touch_on(result, id), summary, item, ids.keys())
  }

  leaving = departures(summary)
  var touches = List<Touch>()
  entries = summary.entry_list().filter(entry => ids.has(entry.key))
  for at, entry in entries {
    invariant touches.size == at
    invariant every done, touch in touches {
      ids.keys().get(touch.id) == entries[done].key
        and is_touch_in(touch, summary, entries[done].key, ids.keys())
    }

    (item, change) = (entry.key, entry.value)
    role: Role = if change.source == item {
      :stays(change.effect)
    } else {
      :moves(leaving[item], change.effect)
    }

    touches.push(Touch { id: ids[item], source: ids[change.source], role })
  }

  touches
}

// The effect on each item that ends up as another.
fn departures(summary: Summary) -> Map<Item, Effect> {
  claim every source, effect in result {
    any _, change in summary { change.source == source and change.effect == effect }
  }

  var found = Map<Item, Effect>()
  for item, change in summary {
    if change.source != item { found[change.source] = change.effect }
  }

  found
}

spec fn is_touch_in(touch: Touch?, summary: Summary, item: Item, items: [Item]) -> Bool {
  change = summary.get(item) else return touch is none
  touch is some(Touch { source, role, .. }) and items.get(source) == change.source and match role {
    :stays(effect) => change.source == item and effect == change.effect
    :moves(leaving, arriving) => change.source != item
      and arriving == change.effect
      and any _, other in summary { other.source == item and other.effect == leaving }
  }
}

// `items` says which item each number stands for.
spec fn is_touch_for(touch: Touch?, steps: [Step], item: Item, items: [Item]) -> Bool {
  some(Touch { source, role, .. }) = touch
    else return source_of(steps, item) == item
      and every state: State { after_steps(steps, item, state) == state }

  items.get(source) == source_of(steps, item) and every state: State {
    role.brings(state) == after_steps(steps, item, state)
      and (role.allows(state) or any other: Item {
        source_of(steps, other) == item and after_steps(steps, other, state) is none
      })
  }
}

spec fn describes(touches: [List<Touch>], pending: [Script], items: [Item]) -> Bool {
  touches.size == pending.size and every at, script in pending {
    every id, item in items {
      is_touch_for(touch_on(touches[at], id), script.steps, item, items)
    }
  }
}

spec fn is_after(states: [State], done: [Script], items: [Item]) -> Bool {
  states.size == items.size
    and every id, item in items { after_steps(all_steps(done), item, :no_table) == states[id] }
}
