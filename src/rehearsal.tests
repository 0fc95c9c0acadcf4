fn rehearse(actions: [Action]) -> Failure? {
  first_failure(actions.map(action => Step { action, script: "1.sql", line: 1 }))
}

test "a table can be used from its creation until it's dropped" {
  expect rehearse([]) is none
  expect rehearse([:create("a"), :use("a"), :drop("a"), :create("a")]) is none
  expect rehearse([:use("a"), :create("a")]) == Failure { at: 0, problem: :missing("a") }
  expect rehearse([:create("a"), :drop("a"), :use("a"), :use("b")])
    == Failure { at: 2, problem: :missing("a") }
}

test "a renamed table has only its new name" {
  expect rehearse([:create("a"), :rename("a", "b"), :use("b"), :use("a")])
    == Failure { at: 3, problem: :missing("a") }
}

test "a name can't be taken twice" {
  expect rehearse([:create("a"), :create("a")]) == Failure { at: 1, problem: :taken("a") }
  expect rehearse([:create("a"), :rename("a", "a")]) == Failure { at: 1, problem: :taken("a") }
  expect rehearse([:create("a"), :create("b"), :rename("a", "b")])
    == Failure { at: 2, problem: :taken("b") }
}

test "conditional steps never fail, and still have their effect" {
  expect rehearse([
    :drop_if_present("a"),
    :create_if_missing("a"),
    :create_if_missing("a"),
    :use("a"),
    :drop_if_present("a"),
    :drop("a"),
  ]) == Failure { at: 5, problem: :missing("a") }
}
