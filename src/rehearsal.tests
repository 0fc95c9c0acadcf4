fn rehearse(actions: [Action]) -> Failure? {
  first_failure(actions.map(action => Step { action, script: "1.sql", line: 1 }))
}

test "a table can be used from its creation until it's dropped" {
  expect rehearse([]) is none
  expect rehearse([:create("a", none), :use("a"), :drop("a"), :create("a", none)]) is none
  expect rehearse([:use("a"), :create("a", none)]) == Failure { at: 0, problem: :missing("a") }
  expect rehearse([:create("a", none), :drop("a"), :use("a"), :use("b")])
    == Failure { at: 2, problem: :missing("a") }
}

test "a renamed table has only its new name" {
  expect rehearse([:create("a", none), :rename("a", "b"), :use("b"), :use("a")])
    == Failure { at: 3, problem: :missing("a") }
}

test "a name can't be taken twice" {
  expect rehearse([:create("a", none), :create("a", none)])
    == Failure { at: 1, problem: :taken("a") }
  expect rehearse([:create("a", none), :rename("a", "a")])
    == Failure { at: 1, problem: :taken("a") }
  expect rehearse([:create("a", none), :create("b", none), :rename("a", "b")])
    == Failure { at: 2, problem: :taken("b") }
}

test "conditional steps never fail, and still have their effect" {
  expect rehearse([
    :drop_if_present("a"),
    :create_if_missing("a", none),
    :create_if_missing("a", none),
    :use("a"),
    :drop_if_present("a"),
    :drop("a"),
  ]) == Failure { at: 5, problem: :missing("a") }
}

fn on(table_name: Str, name: Str, action: ColumnAction) -> Action {
  :column(Column { table_name, name }, action)
}

fn create_with(table_name: Str, names: List<Text>) -> Action { :create(table_name, names) }

test "each action on a column needs it there or gone, and leaves it so" {
  (action, works_if_there, works_if_gone, leaves) = each(
    (ColumnAction.use, true, false, true),
    (ColumnAction.add, false, true, true),
    (ColumnAction.add_if_missing, true, true, true),
    (ColumnAction.drop, true, false, false),
    (ColumnAction.drop_if_present, true, true, false),
    (ColumnAction.rename_to("y"), true, false, false),
  )
  is_there = each(true, false)
  start = create_with("a", if is_there { ["x"] } else { ["z"] })
  x = Column { table_name: "a", name: "x" }
  failure = rehearse([start, on("a", "x", action), on("a", "x", :use)])
  if is_there and not works_if_there {
    expect failure == Failure { at: 1, problem: :taken_column(x) }
  } else if not is_there and not works_if_gone {
    expect failure == Failure { at: 1, problem: :missing_column(x) }
  } else if leaves {
    expect failure is none
  } else {
    expect failure == Failure { at: 2, problem: :missing_column(x) }
  }
}

test "a renamed table keeps its columns, and a dropped one loses them" {
  expect rehearse([create_with("a", ["x"]), :rename("a", "b"), on("b", "x", :use)]) is none
  expect rehearse([create_with("a", ["x"]), :drop("a"), create_with("a", []), on("a", "x", :use)])
    is some(Failure { at: 3, problem: :missing_column(_) })
}

test "with IF NOT EXISTS, a table that's there keeps the columns that it has" {
  again = Action.create_if_missing("a", List.filled(1, "y"))
  expect rehearse([create_with("a", ["x"]), again, on("a", "x", :use), on("a", "y", :use)])
    is some(Failure { at: 3, problem: :missing_column(_) })
  expect rehearse([again, on("a", "y", :use)]) is none
}

test "nothing fails over unknown columns, even after a rename" (actions: List<ColumnAction>) {
  expect rehearse(
    [Action.create("a", none), :rename("a", "b")] + actions.map(it => on("b", "x", it))
  ) is none
}
