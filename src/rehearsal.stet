// Plays steps against an empty database, and keeps track of which tables exist.

pub type Action =
  | create(Text)
  | create_if_missing(Text)
  | use(Text)
  | rename(from: Text, to: Text)
  | drop(Text)
  | drop_if_present(Text)

pub fn Action.made(self) -> Str? {
  if self is :create(name) | :create_if_missing(name) | :rename(_, name) { name } else { none }
}

pub fn Action.removed(self) -> Str? {
  if self is :drop(name) | :drop_if_present(name) | :rename(name, _) { name } else { none }
}

// One thing that a statement does to a table, and where that statement begins.
pub data Step { action: Action, script: Text, line: Int }

pub type Problem = missing(Text) | taken(Text)

// `at` is the position of the step that can't run.
pub data Failure { at: Size, problem: Problem }

// The rules, in terms of the steps that came earlier. The code keeps a set of tables instead.

pub spec fn makes(action: Action, name: Text) -> Bool {
  match action {
    :create(made) | :create_if_missing(made) | :rename(_, made) => made == name
    :use(_) | :drop(_) | :drop_if_present(_) => false
  }
}

pub spec fn removes(action: Action, name: Text) -> Bool {
  match action {
    :drop(gone) | :drop_if_present(gone) | :rename(gone, _) => gone == name
    :create(_) | :create_if_missing(_) | :use(_) => false
  }
}

// Whether the table exists after the first `count` steps.
pub spec fn exists(steps: [Step], count: Int, name: Text) -> Bool {
  if count <= 0 or count > steps.size { return false }
  action = steps[count - 1].action
  makes(action, name) or (not removes(action, name) and exists(steps, count - 1, name))
}

pub spec fn can_run(steps: [Step], at: Int) -> Bool {
  0 <= at < steps.size and match steps[at].action {
    :create(name) => not exists(steps, at, name)
    :use(name) | :drop(name) => exists(steps, at, name)
    :rename(from, to) => exists(steps, at, from) and not exists(steps, at, to)
    :create_if_missing(_) | :drop_if_present(_) => true
  }
}

pub spec fn works(steps: [Step]) -> Bool {
  every at in 0..steps.size { can_run(steps, at) }
}

// The failure is at the first step that can't run, and names a table that stops that very step.
pub spec fn is_first_failure(steps: [Step], failure: Failure) -> Bool {
  failure.at < steps.size
    and not can_run(steps, failure.at)
    and (every at in 0..failure.at { can_run(steps, at) })
    and match (failure.problem, steps[failure.at].action) {
      (:missing(name), :use(needed) | :drop(needed) | :rename(needed, _)) =>
        name == needed and not exists(steps, failure.at, name)
      (:taken(name), :create(made) | :rename(_, made)) =>
        name == made and exists(steps, failure.at, name)
      else => false
    }
}

fn play(edit tables: Set<Text>, action: Action) -> Problem? {
  match action {
    :create(name) if tables.has(name) => return :taken(name)
    :use(name) | :drop(name) | :rename(name, _) if not tables.has(name) => return :missing(name)
    :rename(_, to) if tables.has(to) => return :taken(to)
    :create(name) | :create_if_missing(name) => tables.add(name)
    :drop(name) | :drop_if_present(name) => _ = tables.swap_remove(name)
    :rename(from, to) => {
      _ = tables.swap_remove(from)
      tables.add(to)
    }
    :use(_) => {}
  }

  none
}

pub fn first_failure(steps: [Step]) -> Failure? {
  claim (result is none) == works(steps)
  claim if result is some(failure) { is_first_failure(steps, failure) }

  var tables = Set<Text>()
  for at, step in steps {
    invariant every name: Text { tables.has(name) == exists(steps, at, name) }

    if play(edit tables, step.action) is some(problem) { return Failure { at, problem } }
  }

  none
}

// The harm that must never happen: a table is used before anything made it, or after it has gone.
pub proof fn no_use_finds_its_table_missing(steps: [Step], at: Size, name: Text) {
  require works(steps), at < steps.size, steps[at].action == :use(name)
  claim any made in 0..at {
    makes(steps[made].action, name)
      and every later in made + 1..at { not removes(steps[later].action, name) }
  }
}
