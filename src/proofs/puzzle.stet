// Why an order of the scripts that works is also a solution of their puzzle.
part of puzzle

proof fn any_start_suits_each_item(first: [Script], rest: [Script], item: Item) {
  require rehearsal.works(all_steps(first + rest))
  claim after_steps(all_steps(first), item, :no_table) is not none

  steps = all_steps(first + rest)
  effects.what_works_suits_each_item(steps, all_steps(first).size, item)
}

proof fn next_script_suits_each_item(done: [Script], rest: [Script], item: Item) {
  require rest.size > 0, rehearsal.works(all_steps(done + rest))
  claim after_steps(all_steps(done), source_of(rest[0].steps, item), :no_table) is some(before)
    and after_steps(rest[0].steps, item, before) is some(after)
    and after_steps(all_steps(done + [rest[0]]), item, :no_table) == after

  any_start_suits_each_item(done + [rest[0]], rest[1..], item)
  effects.steps_follow_on(all_steps(done), rest[0].steps, item, :no_table)
}

proof fn failed_history_is_final(order: [Script], applied: [Script], pending: [Script]) {
  claim if is_solution(order, applied, pending) {
    every item: Item { after_steps(all_steps(applied), item, :no_table) is not none }
  }

  if is_solution(order, applied, pending) {
    prove every item: Item { after_steps(all_steps(applied), item, :no_table) is not none } by {
      any_start_suits_each_item(applied, order, item)
    }
  }
}

proof fn summary_describes_its_script(
  touches: [Touch],
  summary: Summary,
  steps: [Step],
  followed: Followed,
  items: [Item],
) {
  require effects.is_summary(summary, steps, followed)
  require every id, item in items {
    effects.is_followed(followed, item) and is_touch_in(touch_on(touches, id), summary, item, items)
  }

  claim every id, item in items { is_touch_for(touch_on(touches, id), steps, item, items) }

  prove every item, change in summary { effects.is_change(change, steps, item) }
}

// How many of the remaining scripts are this one. Two scripts may be alike in every way.
spec fn copies_left(pending: [Script], remaining: [Bool], script: Script) -> Int {
  range_list(0, min(pending.size, remaining.size))
    .count(at => remaining[at] and identical(pending[at], script))
}

proof fn solution_solves_puzzle(
  puzzle: Puzzle,
  items: [Item],
  order: [Script],
  applied: [Script],
  pending: [Script],
) {
  require describes(puzzle.touches, pending, items), is_after(puzzle.states, applied, items)
  require is_solution(order, applied, pending)
  claim puzzle.start().can_finish(puzzle.touches)

  start = puzzle.start()

  rest_of_solution_finishes(puzzle.touches, items, pending, start, applied, order)
}

proof fn rest_of_solution_finishes(
  touches: [List<Touch>],
  items: [Item],
  pending: [Script],
  now: Position,
  done: [Script],
  rest: [Script],
) {
  require describes(touches, pending, items), is_after(now.states, done, items)
  require now.remaining.size == pending.size, rehearsal.works(all_steps(done + rest))
  require every script: Script {
    copies_left(pending, now.remaining, script) == rest.count_of(script)
  }

  decreases rest.size
  claim now.can_finish(touches)

  unfold now.can_finish(touches)
  if rest.is_empty() {
    prove every at, is_left in now.remaining { not is_left } by {
      prove copies_left(pending, now.remaining, pending[at]) == 0
    }

    return
  }

  prove copies_left(pending, now.remaining, rest[0]) > 0
  found = range_list(0, pending.size)
    .first_where(at => now.remaining[at] and identical(pending[at], rest[0]))
  prove found is not none
  if found is some(at) {
    next = now.after(touches, at)
    prove every item: Item {
      after_steps(all_steps(done), source_of(rest[0].steps, item), :no_table) is some(before)
        and after_steps(rest[0].steps, item, before) is some(after)
        and after_steps(all_steps(done + [rest[0]]), item, :no_table) == after
    } by {
      next_script_suits_each_item(done, rest, item)
    }

    prove every id, item in items {
      after_script(touches[at], now.states, id) == next.states[id]
        and after_steps(all_steps(done + [rest[0]]), item, :no_table) == next.states[id]
    }

    prove now.can_run(touches, at)
    prove identical(done + [rest[0]] + rest[1..], done + rest)
    prove every script: Script {
      copies_left(pending, next.remaining, script) == rest[1..].count_of(script)
    } by {
      prove copies_left(pending, next.remaining, script)
        == copies_left(pending, now.remaining, script) - Int(identical(rest[0], script))
    }

    rest_of_solution_finishes(touches, items, pending, next, done + [rest[0]], rest[1..])
  }
}
