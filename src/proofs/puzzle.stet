// Why an order of the scripts that works is also a solution of their puzzle.
part of puzzle

proof fn any_start_suits_each_table(first: [Script], rest: [Script], name: Text) {
  require rehearsal.works(all_steps(first + rest))
  claim after_steps(all_steps(first), name, false) is not none

  steps = all_steps(first + rest)
  effects.what_works_suits_each_table(steps, all_steps(first).size, name)
}

proof fn next_script_suits_each_table(done: [Script], rest: [Script], name: Text) {
  require rest.size > 0, rehearsal.works(all_steps(done + rest))
  claim after_steps(all_steps(done), name, false) is some(before)
    and after_steps(rest[0].steps, name, before) is some(after)
    and after_steps(all_steps(done + [rest[0]]), name, false) == after

  any_start_suits_each_table(done + [rest[0]], rest[1..], name)
  effects.steps_follow_on(all_steps(done), rest[0].steps, name, false)
}

proof fn failed_history_is_final(order: [Script], applied: [Script], pending: [Script]) {
  claim if is_solution(order, applied, pending) {
    every name: Text { after_steps(all_steps(applied), name, false) is not none }
  }

  if is_solution(order, applied, pending) {
    prove every name: Text { after_steps(all_steps(applied), name, false) is not none } by {
      any_start_suits_each_table(applied, order, name)
    }
  }
}

proof fn hopeless_script_is_final(
  order: [Script],
  applied: [Script],
  pending: [Script],
  script: Script,
) {
  require any it in pending { identical(it, script) }
  claim if is_solution(order, applied, pending) {
    every name: Text { not effects.is_hopeless(script.steps, name) }
  }

  if is_solution(order, applied, pending) {
    if order.find_where(it => identical(it, script)) is some(at) {
      prove every name: Text { not effects.is_hopeless(script.steps, name) } by {
        next_script_suits_each_table(applied + order[..at], order[at..], name)
      }
    }
  }
}

// How many of the remaining scripts are this one. Two scripts may be alike in every way.
spec fn copies_left(pending: [Script], remaining: [Bool], script: Script) -> Int {
  range_list(0, min(pending.size, remaining.size))
    .count(at => remaining[at] and identical(pending[at], script))
}

proof fn solution_solves_puzzle(
  puzzle: Puzzle,
  names: [Text],
  order: [Script],
  applied: [Script],
  pending: [Script],
) {
  require describes(puzzle.touches, pending, names), is_after(puzzle.exists, applied, names)
  require is_solution(order, applied, pending)
  claim puzzle.start().can_finish(puzzle.touches)

  start = puzzle.start()

  rest_of_solution_finishes(puzzle.touches, names, pending, start, applied, order)
}

proof fn rest_of_solution_finishes(
  touches: [List<Touch>],
  names: [Text],
  pending: [Script],
  now: Position,
  done: [Script],
  rest: [Script],
) {
  require describes(touches, pending, names), is_after(now.exists, done, names)
  require now.remaining.size == pending.size, rehearsal.works(all_steps(done + rest))
  require every script: Script {
    copies_left(pending, now.remaining, script) == rest.count_of(script)
  }

  decreases rest.size
  claim now.can_finish(touches)

  unfold now.can_finish(touches)
  if rest.is_empty() {
    prove every at, is_left in now.remaining { not is_left } by {
      prove copies_left(pending, now.remaining, pending[at]) == 0
    }

    return
  }

  prove copies_left(pending, now.remaining, rest[0]) > 0
  found = range_list(0, pending.size)
    .first_where(at => now.remaining[at] and identical(pending[at], rest[0]))
  prove found is not none
  if found is some(at) {
    next = now.after(touches, at)
    prove every id, name in names {
      after_effect(effect_on(touches[at], id), now.exists[id]) == next.exists[id]
        and after_steps(all_steps(done + [rest[0]]), name, false) == next.exists[id]
    } by {
      next_script_suits_each_table(done, rest, name)
    }

    prove now.can_run(touches, at)
    prove identical(done + [rest[0]] + rest[1..], done + rest)
    prove every script: Script {
      copies_left(pending, next.remaining, script) == rest[1..].count_of(script)
    } by {
      prove copies_left(pending, next.remaining, script)
        == copies_left(pending, now.remaining, script) - Int(identical(rest[0], script))
    }

    rest_of_solution_finishes(touches, names, pending, next, done + [rest[0]], rest[1..])
  }
}
