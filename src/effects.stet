// Sums a script up by what it needs of each table beforehand, and how it leaves that table. That's
// all that matters to the scripts around it.
import ./rehearsal { Action, Step }

// Both columns say whether the table exists. An effect that needs none can run either way.
pub table Effect | needs: Bool? | leaves: Bool {
  uses           | true         | true
  creates        | false        | true
  ensures        | none         | true
  drops          | true         | false
  borrows        | false        | false
  clears         | none         | false
}

pub fn Effect.can_follow(self, exists: Bool) -> Bool { @needs != not exists }

// Returns none if the steps contradict each other, and so fail in any order.
pub fn summarize(steps: [Step]) -> Map<Text, Effect>? {
  var summary = Map<Text, Effect>()
  for step in steps {
    if step.action is :rename(from, to) and from == to { return none }
    for (name, effect) in effects_of(step.action) {
      summary[name] = if summary.get(name) is some(earlier) {
        try earlier.then(effect)
      } else {
        effect
      }
    }
  }

  summary
}

fn effects_of(action: Action) -> List<(Text, Effect)> {
  match action {
    :create(name) => [(name, :creates)]
    :create_if_missing(name) => [(name, :ensures)]
    :use(name) => [(name, :uses)]
    :rename(from, to) => [(from, :drops), (to, :creates)]
    :drop(name) => [(name, :drops)]
    :drop_if_present(name) => [(name, :clears)]
  }
}

fn Effect.then(self, next: Effect) -> Effect? {
  claim (result is not none) == next.can_follow(@leaves)
  claim if result is some(both) { both.needs == @needs and both.leaves == next.leaves }

  if not next.can_follow(@leaves) { return none }
  match @needs {
    some(true) => if next.leaves { Effect.uses } else { Effect.drops }
    some(false) => if next.leaves { Effect.creates } else { Effect.borrows }
    none => if next.leaves { Effect.ensures } else { Effect.clears }
  }
}
