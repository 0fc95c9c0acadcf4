// Sums a script up by what it needs of each table beforehand, and how it leaves that table. That's
// all that matters to the scripts around it.
import ./rehearsal { Action, Step }

// Both columns say whether the table exists. An effect that needs none can run either way.
pub table Effect | needs: Bool? | leaves: Bool {
  uses           | true         | true
  creates        | false        | true
  ensures        | none         | true
  drops          | true         | false
  borrows        | false        | false
  clears         | none         | false
}

pub fn Effect.can_follow(self, exists: Bool) -> Bool { @needs != not exists }

// These three say whether a table exists afterward, given whether it did before. They give none if
// something can't run because of that table.

pub spec fn after_effect(effect: Effect?, exists: Bool) -> Bool? {
  some(known) = effect else return exists
  if known.needs == not exists { none } else { known.leaves }
}

spec fn after_action(action: Action, name: Text, exists: Bool) -> Bool? {
  match action {
    :create(made, _) if made == name => if exists { none } else { true }
    :create_if_missing(made, _) if made == name => true
    :use(used) if used == name => if exists { true } else { none }
    :rename(_, to) if to == name => if exists or action == :rename(to, to) { none } else { true }
    :rename(gone, _) | :drop(gone) if gone == name => if exists { false } else { none }
    :drop_if_present(gone) if gone == name => false
    else => exists
  }
}

pub spec fn after_steps(steps: [Step], name: Text, exists: Bool) -> Bool? {
  last = steps.last() else return exists
  after_action(last.action, name, try after_steps(steps[..steps.size - 1], name, exists))
}

pub proof fn steps_follow_on(first: [Step], second: [Step], name: Text, exists: Bool) {
  decreases second.size
  claim after_steps(first + second, name, exists) == match after_steps(first, name, exists) {
    some(between) => after_steps(second, name, between)
    none => none
  }

  if second.size > 0 {
    shorter = second[..second.size - 1]
    steps_follow_on(first, shorter, name, exists)
  }
}

// Taking one table at a time agrees with a rehearsal.
pub proof fn what_works_suits_each_table(steps: [Step], count: Int, name: Text) {
  require rehearsal.works(steps), 0 <= count <= steps.size
  decreases count
  claim after_steps(steps[..count], name, false) == rehearsal.exists(steps, count, name)

  if count > 0 { what_works_suits_each_table(steps, count - 1, name) }
}

pub spec fn is_summary(summary: Map<Text, Effect>, steps: [Step]) -> Bool {
  every name: Text {
    after_steps(steps, name, true) == after_effect(summary.get(name), true)
      and after_steps(steps, name, false) == after_effect(summary.get(name), false)
  }
}

pub spec fn is_hopeless(steps: [Step], name: Text) -> Bool {
  after_steps(steps, name, true) is none and after_steps(steps, name, false) is none
}

// Returns none if the steps contradict each other, and so fail in any order.
pub fn summarize(steps: [Step]) -> Map<Text, Effect>? {
  claim if result is some(summary) { is_summary(summary, steps) }
  claim if result is none {
    any name: Text { is_hopeless(steps, name) }
  }

  var summary = Map<Text, Effect>()
  for at, step in steps {
    invariant is_summary(summary, steps[..at])

    if add_action(edit summary, step.action) is some(name) {
      prove steps[..at + 1] + steps[at + 1..] == steps
      proof steps_follow_on(steps[..at + 1], steps[at + 1..], name, true)
      proof steps_follow_on(steps[..at + 1], steps[at + 1..], name, false)
      return none
    }
  }

  summary
}

spec fn after_both(earlier: Effect?, action: Action, name: Text, exists: Bool) -> Bool? {
  after_action(action, name, try after_effect(earlier, exists))
}

// Returns a table at which the action contradicts what came before, if there is one.
fn add_action(edit summary: Map<Text, Effect>, action: Action) -> Text? {
  claim if result is some(name) {
    every exists: Bool {
      after_both((old summary).get(name), action, name, exists) is none
    }
  }

  claim if result is none {
    every name: Text {
      every exists: Bool {
        after_effect(summary.get(name), exists)
          == after_both((old summary).get(name), action, name, exists)
      }
    }
  }

  match action {
    :create(name, _) => add_effect(edit summary, name, :creates)
    :create_if_missing(name, _) => add_effect(edit summary, name, :ensures)
    :use(name) | :column(rehearsal.Column { table_name: name, .. }, _) =>
      add_effect(edit summary, name, :uses)
    :rename(from, to) if from == to => from
    :rename(from, to) =>
      add_effect(edit summary, from, :drops) else add_effect(edit summary, to, :creates)
    :drop(name) => add_effect(edit summary, name, :drops)
    :drop_if_present(name) => add_effect(edit summary, name, :clears)
  }
}

fn add_effect(edit summary: Map<Text, Effect>, name: Text, effect: Effect) -> Text? {
  summary[name] = if summary.get(name) is some(earlier) {
    earlier.then(effect) else return name
  } else {
    effect
  }

  none
}

fn Effect.then(self, next: Effect) -> Effect? {
  claim (result is not none) == next.can_follow(@leaves)
  claim if result is some(both) { both.needs == @needs and both.leaves == next.leaves }

  if not next.can_follow(@leaves) { return none }
  match @needs {
    some(true) => if next.leaves { Effect.uses } else { Effect.drops }
    some(false) => if next.leaves { Effect.creates } else { Effect.borrows }
    none => if next.leaves { Effect.ensures } else { Effect.clears }
  }
}
