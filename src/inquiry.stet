// Rehearses each method's order.
import ./rehearsal { Failure }
import ./scripts { Script, steps_of }
import ./sorting { Method }

pub data Trial { method: Method, order: List<Script>, failure: Failure? }

pub fn try_method(method: Method, found: [Script]) -> Trial {
  claim is_permutation(result.order, found)
  claim (result.failure is none) == rehearsal.works(steps_of(result.order))

  order = method.sorted(found)
  failure = rehearsal.first_failure(steps_of(order))
  Trial { method, order, failure }
}
