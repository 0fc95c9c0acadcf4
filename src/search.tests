import random
import ./rehearsal { Action, Step }
import ./scripts { Contents }

fn script_of(actions: [Action]) -> Script {
  steps = actions.map(action => Step { action, script: "", line: 1 })
  Frozen.of(Contents { name: "", name_bytes: [], source: [], steps, unrecognized: [] })
}

// Tries every order, by the real rehearsal, and returns the first that works.
fn plain_search(applied: [Script], pending: [Script], chosen: [Size]) -> List<Size>? {
  order = applied + chosen.map(at => pending[at])
  if rehearsal.first_failure(scripts.steps_of(order)) is not none { return none }
  if chosen.size == pending.size { return copy chosen }

  for at in 0..pending.size {
    if not chosen.has(at) and plain_search(applied, pending, chosen + [at]) is some(found) {
      return found
    }
  }

  none
}

fn random_script(edit rng: random.Rng) -> Script {
  var actions = List<Action>()
  for _ in 0..=rng.below(2) {
    name = "t{rng.below(3)}"
    actions.push(match rng.below(7) {
      0 | 1 => :create(name)
      2 => :create_if_missing(name)
      3 => :use(name)
      4 => :rename(name, "t{rng.below(3)}")
      5 => :drop(name)
      else => :drop_if_present(name)
    })
  }

  script_of(actions)
}

test "the search agrees with trying every order" {
  set_time_limit(120s)
  var rng = random.new(1), rearranged = 0, impossible = 0
  for round in 0..12_000 {
    var all = List<Script>()
    for _ in 0..2 + round % 5 { all.push(random_script(edit rng)) }
    (applied, pending) = (all[..round % 2], all[round % 2..])

    outcome = find_order(applied, pending, 10_000)
    if plain_search(applied, pending, []) is some(expected) {
      expect outcome == :found(expected)
      if not expected.is_sorted() { rearranged += 1 }
    } else {
      expect outcome == :impossible
      impossible += 1
    }
  }

  expect rearranged > 500 and impossible > 500
}

// Two scripts that each need the other's table.
fn deadlock() -> List<Script> {
  [script_of([:use("x"), :create("y")]), script_of([:use("y"), :create("x")])]
}

test "ordinary scripts don't multiply the work of finding that nothing works" {
  var pending = deadlock()
  for n in 0..200 {
    for action in [Action.drop("t{n}"), :use("t{n}"), :create("t{n}")] {
      pending.push(script_of([action]))
    }
  }

  expect find_order([], pending[2..], 1000) is :found(_)
  expect find_order([], pending, 1000) == :impossible
}

test "a search that runs out of budget doesn't say that nothing works" {
  var pending = deadlock()
  for _ in 0..4 {
    pending.extend([script_of([:create("a")]), script_of([:drop("a")])])
  }

  expect find_order([], pending, 5) == :gave_up
  expect find_order([], pending, 1000) == :impossible
}
