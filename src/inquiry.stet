// Rehearses each method's order, and picks one that works, or else searches for one.
import ./history { Project }
import ./naming
import ./puzzle
import ./rehearsal { Failure }
import ./scripts { Script, all_steps, steps_of }
import ./search
import ./sorting { Method }

pub type Trial {
  pub readonly method: Method,
  pub readonly order: List<Script>,
  pub readonly failure: Failure?,
}
  claim (@failure is none) == rehearsal.works(all_steps(@order))
  claim if @failure is some(failure) { rehearsal.is_first_failure(all_steps(@order), failure) }

// `names` has the new name of each script in `order`.
pub type Proposal { pub readonly order: List<Script>, pub readonly names: List<Text> }
  claim rehearsal.works(all_steps(@order))
  claim @names.size == @order.size
  claim naming.have_rising_numbers(@names)
    or naming.are_sorted_by_numbers_and_bytes(naming.on_disk(@names))

pub type Verdict = sorted(Method, Proposal) | searched(Proposal) | no_order | gave_up

pub fn Verdict.proposal(self) -> read Proposal? {
  match self {
    :sorted(_, proposal) | :searched(proposal) => proposal
    :no_order | :gave_up => none
  }
}

pub data Findings { trials: List<Trial>, verdict: Verdict }

// The order has each script once, and begins with the applied ones just as they were recorded.
pub spec fn is_order_for(order: [Script], project: Project) -> Bool {
  count = project.applied.size
  order.size >= count
    and identical(order[..count], project.applied[..])
    and is_permutation(order[count..], project.pending)
}

pub spec fn no_order_works(project: Project) -> Bool {
  every order: List<Script> {
    not (is_order_for(order, project) and rehearsal.works(all_steps(order)))
  }
}

// No applied script gets a new name.
pub spec fn keeps_names(proposal: Proposal, project: Project) -> Bool {
  proposal.names.size >= project.applied.size
    and every at, script in project.applied { proposal.names[at] == script.name }
}

pub fn investigate(project: Project, max_dead_ends: Size, keeps_applied: Bool = false) -> Findings {
  claim if result.verdict.proposal() is some(proposal) { is_order_for(proposal.order, project) }
  claim result.trials.map(trial => trial.method) == Method.all
  claim every trial in result.trials {
    is_order_for(trial.order, project)
      and sorting.is_sorted_by(trial.method, trial.order[project.applied.size..])
  }

  claim (result.verdict is :sorted(_, _)) == result.trials.any(trial => trial.failure is none)

  claim if result.verdict is :no_order { no_order_works(project) }

  // All the names have numbers of one width, unless the applied ones were asked for and kept.
  claim if result.verdict.proposal() is some(proposal) {
    naming.have_rising_numbers(proposal.names)
      or (keeps_applied and not project.applied.is_empty() and keeps_names(proposal, project))
  }

  // A sorted proposal has the order of the method that it names, which is the first that works.
  claim if result.verdict is :sorted(method, proposal) {
    result.trials.first_where(trial => trial.failure is none) is some(chosen)
      and chosen.method == method
      and identical(chosen.order, proposal.order)
  }

  var trials = List<Trial>(), verdict = Verdict.no_order
  for method in Method.all {
    trial = try_method(method, project)
    if trial.failure is none and verdict is :no_order {
      verdict = :sorted(method, propose(trial.order))
    }

    trials.push(trial)
  }

  if verdict is :no_order { verdict = search_for_order(project, max_dead_ends) }
  if keeps_applied { verdict = with_names_kept(verdict, project.applied.size) }
  Findings { trials, verdict }
}

// The first `count` scripts keep their names, if they can.
fn with_names_kept(take verdict: Verdict, count: Size) -> Verdict {
  claim if result.proposal() is some(after) {
    (old verdict).proposal() is some(before)
      and (after.names == before.names or (count > 0 and after.keeps_first(count)))
  }

  // Only the names may change.
  claim match (old verdict, result) {
    (:sorted(method, before), :sorted(same, after)) =>
      same == method and identical(after.order, before.order)
    (:searched(before), :searched(after)) => identical(after.order, before.order)
    (:no_order, :no_order) | (:gave_up, :gave_up) => true
    else => false
  }

  match verdict {
    :sorted(method, proposal) => :sorted(method, proposal.keeping_names(count))
    :searched(proposal) => :searched(proposal.keeping_names(count))
    :no_order | :gave_up => verdict
  }
}

spec fn Proposal.keeps_first(self, count: Int) -> Bool {
  count <= @order.size and every at in 0..count { @names[at] == @order[at].name }
}

fn Proposal.keeping_names(take self, count: Size) -> Proposal {
  claim identical(result.order, old @order)
  claim result.names == old @names or (count > 0 and result.keeps_first(count))

  old_names = scripts.names_of(@order)
  names = naming.number_on(old_names[..count], old_names[count..]) else return self
  Proposal { order: @order, names }
}

fn search_for_order(project: Project, max_dead_ends: Size) -> Verdict {
  claim result is not :sorted(_, _)
  claim if result is :no_order { no_order_works(project) }
  claim if result is :searched(proposal) { is_order_for(proposal.order, project) }
  claim if result is :searched(proposal) { naming.have_rising_numbers(proposal.names) }

  var pending = Method.numbers.sorted(project.pending), turns = Map<Text, Size>()
  match search.find_order(project.applied, pending, max_dead_ends) {
    :found(positions) => for turn, at in positions { turns[pending[at].name] = turn }
    :impossible => return :no_order
    :gave_up => return :gave_up
  }

  // Sorting can't lose or double a script, whatever the search returned.
  pending.sort_by(script => turns[script.name])
  order = project.applied + pending
  if rehearsal.first_failure(steps_of(order)) is not none { panic("the search's order fails") }
  :searched(propose(order))
}

fn propose(order: List<Script>) -> Proposal {
  proved require rehearsal.works(all_steps(order))

  Proposal { order, names: naming.renumber(scripts.names_of(order)) }
}

fn try_method(method: Method, project: Project) -> Trial {
  claim result.method == method and is_order_for(result.order, project)
  claim sorting.is_sorted_by(method, result.order[project.applied.size..])

  order = project.applied + method.sorted(project.pending)
  failure = rehearsal.first_failure(steps_of(order))
  Trial { method, order, failure }
}

// Whether the method, if it were left to itself, would have run the applied scripts as recorded.
pub fn matches_history(method: Method, project: Project) -> Bool {
  alone = method.sorted(project.applied + project.pending)
  scripts.names_of(alone[..project.applied.size]) == scripts.names_of(project.applied)
}
