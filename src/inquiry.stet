// Rehearses each method's order.
import ./history { Project }
import ./rehearsal { Failure }
import ./scripts { Script, steps_of }
import ./sorting { Method }

pub data Trial { method: Method, order: List<Script>, failure: Failure? }

// The order has each script once, and begins with the applied ones just as they were recorded.
pub spec fn is_order_for(order: [Script], project: Project) -> Bool {
  count = project.applied.size
  order.size >= count
    and identical(order[..count], project.applied[..])
    and is_permutation(order[count..], project.pending)
}

pub fn try_method(method: Method, project: Project) -> Trial {
  claim is_order_for(result.order, project)
  claim (result.failure is none) == rehearsal.works(steps_of(result.order))

  order = project.applied + method.sorted(project.pending)
  failure = rehearsal.first_failure(steps_of(order))
  Trial { method, order, failure }
}

// Whether the method, if it were left to itself, would have run the applied scripts as recorded.
pub fn matches_history(method: Method, project: Project) -> Bool {
  alone = method.sorted(project.applied + project.pending)
  scripts.names_of(alone[..project.applied.size]) == scripts.names_of(project.applied)
}
