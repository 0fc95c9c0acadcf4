// Rehearses each method's order, and picks one that works.
import ./history { Project }
import ./naming
import ./rehearsal { Failure }
import ./scripts { Script, steps_of }
import ./sorting { Method }

pub data Trial { method: Method, order: List<Script>, failure: Failure? }

// `names` has the new name of each script in `order`.
pub type Proposal { pub readonly order: List<Script>, pub readonly names: List<Text> }
  claim rehearsal.works(steps_of(@order))
  claim @names.size == @order.size

pub type Verdict = sorted(Method, Proposal) | no_order

pub data Findings { trials: List<Trial>, verdict: Verdict }

// The order has each script once, and begins with the applied ones just as they were recorded.
pub spec fn is_order_for(order: [Script], project: Project) -> Bool {
  count = project.applied.size
  order.size >= count
    and identical(order[..count], project.applied[..])
    and is_permutation(order[count..], project.pending)
}

pub fn investigate(project: Project) -> Findings {
  claim if result.verdict is :sorted(_, proposal) { is_order_for(proposal.order, project) }
  claim (result.verdict is :sorted(_, _)) == result.trials.any(trial => trial.failure is none)

  var trials = List<Trial>(), verdict = Verdict.no_order
  for method in Method.all {
    trial = try_method(method, project)
    if trial.failure is none and verdict is :no_order {
      verdict = :sorted(method, propose(trial.order))
    }

    trials.push(trial)
  }

  Findings { trials, verdict }
}

fn propose(order: List<Script>) -> Proposal {
  proved require rehearsal.works(steps_of(order))

  Proposal { order, names: naming.renumber(scripts.names_of(order)) }
}

fn try_method(method: Method, project: Project) -> Trial {
  claim is_order_for(result.order, project)
  claim (result.failure is none) == rehearsal.works(steps_of(result.order))

  order = project.applied + method.sorted(project.pending)
  failure = rehearsal.first_failure(steps_of(order))
  Trial { method, order, failure }
}

// Whether the method, if it were left to itself, would have run the applied scripts as recorded.
pub fn matches_history(method: Method, project: Project) -> Bool {
  alone = method.sorted(project.applied + project.pending)
  scripts.names_of(alone[..project.applied.size]) == scripts.names_of(project.applied)
}
