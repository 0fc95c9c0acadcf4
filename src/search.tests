import random
import ./rehearsal { Action, Column, ColumnAction, Step }
import ./scripts { Contents }

fn script_of(actions: [Action]) -> Script {
  steps = actions.map(action => Step { action, script: "", line: 1 })
  Frozen.of(Contents {
    name: "",
    name_bytes: [],
    source: [],
    steps,
    unrecognized: [],
    down_lines: [],
  })
}

// Tries every order, by the real rehearsal, and returns the first that works.
fn plain_search(applied: [Script], pending: [Script], chosen: [Size]) -> List<Size>? {
  order = applied + chosen.map(at => pending[at])
  if rehearsal.first_failure(scripts.steps_of(order)) is not none { return none }
  if chosen.size == pending.size { return copy chosen }

  for at in 0..pending.size {
    if not chosen.has(at) and plain_search(applied, pending, chosen + [at]) is some(found) {
      return found
    }
  }

  none
}

fn random_script(edit rng: random.Rng) -> Script {
  var actions = List<Action>()
  for _ in 0..=rng.below(2) {
    name = "t{rng.below(3)}"
    actions.push(match rng.below(7) {
      0 | 1 => :create(name, none)
      2 => :create_if_missing(name, none)
      3 => :use(name)
      4 => :rename(name, "t{rng.below(3)}")
      5 => :drop(name)
      else => :drop_if_present(name)
    })
  }

  script_of(actions)
}

// `draw` gives a round's scripts, and how many of them have been applied.
fn expect_agreement_with_plain_search(
  rounds: Size,
  draw: fn(edit random.Rng, Size) -> (List<Script>, Size),
) {
  var rng = random.new(1), rearranged = 0, impossible = 0
  for round in 0..rounds {
    (all, applied_count) = draw(edit rng, round)
    (applied, pending) = (all[..applied_count], all[applied_count..])

    outcome = find_order(applied, pending, 10_000)
    if plain_search(applied, pending, []) is some(expected) {
      expect outcome == :found(expected)
      if not expected.is_sorted() { rearranged += 1 }
    } else {
      expect outcome == :impossible
      impossible += 1
    }
  }

  expect rearranged > 500 and impossible > 500
}

test "the search agrees with trying every order" {
  set_time_limit(120s)
  expect_agreement_with_plain_search(12_000, (edit rng, round) => {
    (List.filled_by(2 + round % 5, _ => random_script(edit rng)), round % 2)
  })
}

// Writes scripts that work one after another, and then shuffles them.
fn shuffled_history(edit rng: random.Rng, script_count: Size, table_count: Size) -> List<Script> {
  var exists = List.filled(table_count, false), history = List<Script>()
  for _ in 0..script_count {
    var actions = List<Action>()
    for _ in 0..=rng.below(2) {
      (a, b) = (rng.below(table_count), rng.below(table_count))
      action: Action = match (exists[a], rng.below(8)) {
        (_, 0) => :create_if_missing("t{a}", none)
        (_, 1) => :drop_if_present("t{a}")
        (false, _) => :create("t{a}", none)
        (true, 2) => :drop("t{a}")
        (true, 3) if not exists[b] => :rename("t{a}", "t{b}")
        (true, _) => :use("t{a}")
      }

      exists[a] = action.removed() is none
      if action is :rename(_, _) { exists[b] = true }
      actions.push(action)
    }

    history.push(script_of(actions))
  }

  rng.shuffle(edit history)
  history
}

fn expect_order_is_found(pending: [Script], max_dead_ends: Size) {
  outcome = find_order([], pending, max_dead_ends)
  :found(positions) = outcome else panic("no order was found")
  expect positions.sorted() == List.filled_by(pending.size, at => at)
  expect rehearsal.first_failure(scripts.steps_of(positions.map(at => pending[at]))) is none
}

// The proof only says that the search never denies a working order. These check that it finds one.
test "with no limit, the search finds an order for any shuffled history" (seed: u32) {
  set_time_limit(120s)
  var rng = random.new(seed)
  (script_count, table_count) = each((8, 3), (12, 5), (16, 10))
  expect_order_is_found(shuffled_history(edit rng, script_count, table_count), Size.largest())
}

test "the usual budget is enough for a long history that never reuses a name" (seed: u32) {
  set_time_limit(120s)
  var rng = random.new(seed), live: List<Text> = ["t0"], pending = List<Script>()
  pending.push(script_of([:create("t0", none)]))
  for n in 1..each(63, 64, 65, 130) {
    at = rng.below(live.size)
    earlier: Action = if rng.below(4) == 0 { :drop(live.remove(at)) } else { :use(live[at]) }
    pending.push(script_of([earlier, :create("t{n}", none)]))
    live.push("t{n}")
  }

  rng.shuffle(edit pending)
  expect_order_is_found(pending, 100_000)
}

// Two scripts that each need the other's table.
fn deadlock() -> List<Script> {
  [script_of([:use("x"), :create("y", none)]), script_of([:use("y"), :create("x", none)])]
}

test "ordinary scripts don't multiply the work of finding that nothing works" {
  var pending = deadlock()
  for n in 0..200 {
    for action in [Action.drop("t{n}"), :use("t{n}"), :create("t{n}", none)] {
      pending.push(script_of([action]))
    }
  }

  expect find_order([], pending[2..], 1000) is :found(_)
  expect find_order([], pending, 1000) == :impossible
}

test "a search that runs out of budget doesn't say that nothing works" {
  var pending = deadlock()
  for _ in 0..4 {
    pending.extend([script_of([:create("a", none)]), script_of([:drop("a")])])
  }

  expect find_order([], pending, 5) == :gave_up
  expect find_order([], pending, 1000) == :impossible
}

test "views that nothing uses don't make the search give up" {
  var pending: List<Script> = [script_of([:create("a", none)]), script_of([:drop("a")])]
  for n in 0..20 {
    pending.extend([
      script_of([:create_if_missing("v{n}", none)]),
      script_of([:drop_if_present("v{n}")]),
    ])
  }

  pending.extend([
    script_of([:create("a", none), :use("b")]),
    script_of([:use("a"), :create("b", none)]),
  ])
  expect find_order([], pending, 1000) is :found(_)
}

test "names that no script needs change no outcome, whatever the budget" (seed: u32) {
  var rng = random.new(seed)
  plain = shuffled_history(edit rng, 10, 4)
  var with_views = List<Script>()
  for script in plain {
    view = "v{rng.below(4)}"
    extra: Action = if rng.below(2) == 0 {
      :create_if_missing(view, none)
    } else {
      :drop_if_present(view)
    }

    with_views.push(script_of(script.steps.map(step => step.action) + [extra]))
  }

  for budget in [0, 5, 20, 100, 1000] {
    expect find_order([], with_views, budget) == find_order([], plain, budget)
  }
}

fn on(table_name: Str, name: Str, action: ColumnAction) -> Action {
  :column(Column { table_name, name }, action)
}

fn random_action(edit rng: random.Rng, table_count: Size) -> Action {
  (name, other) = ("t{rng.below(table_count)}", "t{rng.below(table_count)}")
  column = "c{rng.below(2)}"
  var columns: List<Text>? = none
  if rng.below(6) > 0 {
    columns = List.filled_by(2, n => "c{n}").filter(_ => rng.below(2) == 0)
  }

  match rng.below(16) {
    0 => :create(name, columns)
    1 | 2 => :create_if_missing(name, columns)
    3 | 4 | 5 => :rename(name, other)
    6 => :drop(name)
    7 => :drop_if_present(name)
    8 | 9 | 10 => on(name, column, :use)
    11 | 12 => on(name, column, :add)
    13 => on(name, column, :add_if_missing)
    14 => on(name, column, :drop)
    else => on(name, column, :drop_if_present)
  }
}

// Writes scripts that work one after another, but for perhaps one action, and then shuffles them.
fn tangled_history(edit rng: random.Rng, script_count: Size, table_count: Size) -> List<Script> {
  var so_far = List<Action>(), history = List<Script>()
  for _ in 0..script_count {
    var actions = List<Action>()
    size = 1 + rng.below(3)
    while actions.size < size {
      action = random_action(edit rng, table_count)
      if rehearsal.first_failure(script_of(so_far + [action]).steps) is none {
        so_far.push(action)
        actions.push(action)
      }
    }

    history.push(script_of(actions))
  }

  if rng.below(2) == 0 {
    history.push(script_of([random_action(edit rng, table_count)]))
  }

  rng.shuffle(edit history[1..])
  history
}

test "with columns, the search agrees with trying every order" {
  set_time_limit(120s)
  expect_agreement_with_plain_search(6000, (edit rng, round) => {
    all = tangled_history(edit rng, 3 + round % 4, 1 + round % 3)
    (all, rng.below(2))
  })
}

// Scripts that add, use, rename and drop columns and rename tables, and never reuse a name.
fn history_of_columns(edit rng: random.Rng, script_count: Size) -> List<Script> {
  var live = List<(Text, List<Text>)>(), history = List<Script>()
  for n in 0..=rng.below(5) {
    live.push(("t{n}", ["id", "x"]))
    history.push(script_of([:create(live[n].0, live[n].1)]))
  }

  while history.size < script_count {
    var actions = List<Action>()
    for part in 0..=rng.below(2) {
      fresh = "n{history.size}_{part}"
      chosen = rng.below(live.size)
      edit name = live[chosen].0
      edit columns = live[chosen].1
      at = rng.below(columns.size)
      match rng.below(8) {
        0 => {
          actions.push(:rename(name, fresh))
          name = fresh
        }
        1 if columns.size > 1 => actions.push(on(name, columns.remove(at), :drop))
        2 => {
          actions.extend([on(name, columns[at], :rename_to(fresh)), on(name, fresh, :add)])
          columns[at] = fresh
        }
        3 | 4 => {
          actions.push(on(name, fresh, :add))
          columns.push(fresh)
        }
        else => actions.push(on(name, columns[at], :use))
      }
    }

    history.push(script_of(actions))
  }

  rng.shuffle(edit history)
  history
}

test "the usual budget is enough for 100 shuffled scripts that change columns" (seed: u32) {
  set_time_limit(120s)
  var rng = random.new(seed)
  expect_order_is_found(history_of_columns(edit rng, 100), 100_000)
}

test "among 100 such scripts, two that each need the other's column are found out" (seed: u32) {
  set_time_limit(120s)
  var rng = random.new(seed)
  pending = history_of_columns(edit rng, 100) + [
    script_of([on("t0", "p", :use), on("t0", "q", :add)]),
    script_of([on("t0", "q", :use), on("t0", "p", :add)]),
  ]
  expect find_order([], pending, 100_000) == :impossible
}

test "scripts whose order makes no difference to a column don't multiply the work" {
  var pending = deadlock()
  for n in 0..20 {
    name = "t{n}"
    ensure = Action.create_if_missing(name, List.filled(1, "x"))
    actions: List<Action> = match n % 3 {
      0 => [ensure, ensure, on(name, "y", :add), on(name, "x", :use), on(name, "y", :use)]
      1 => [ensure, on(name, "x", :add_if_missing), on(name, "x", :use), :rename(name, "u{n}")]
      else => [:create(name, none), on(name, "x", :drop), on(name, "x", :use)]
    }

    for action in actions { pending.push(script_of([action])) }
  }

  expect find_order([], pending, 200) == :impossible
}

// The least budget with which the search doesn't give up.
fn budget_needed(pending: [Script]) -> Size {
  var budget: Size = 0
  while find_order([], pending, budget) is :gave_up { budget += 1 }
  budget
}

test "with tables alone, the search needs just the budgets that are recorded here" {
  var rng = random.new(1), budgets = List<Size>()
  for round in 0..40 {
    history = shuffled_history(edit rng, 12, 5)
    budgets.push(budget_needed(history[round % 2..]))
  }

  // A change here would move the --search-limit at which a run with --tables-only gives up.
  expect budgets.map(it => "{it}").join(" ")
    == "4 4 0 38 0 3 0 1 0 0 1 0 0 43 0 9 30 0 0 0 3 1 0 0 0 0 24 0 7 1 1 7 1 0 90 0 1 1 2 15"
}
