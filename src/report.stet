// Words the findings for a person. Each section is a list of lines.
import printf
import unicode
import ./history { Project }
import ./inquiry { Findings, Proposal, Trial }
import ./rehearsal { Failure, Step }
import ./scripts { Script, names_of, steps_of }
import ./sorting { Method }

type Section = List<Text>

pub fn write(ignored_names: [Text], project: Project, findings: Findings) -> Text {
  var sections: List<Section> = [ignored(ignored_names), applied(project)]
  for tried in findings.trials { sections.push(trial(tried, project)) }
  sections.push(unrecognized(Method.numbers.sorted(project.applied + project.pending)))
  sections.push(conclusion(project, findings))
  if findings.verdict.proposal() is none and has_unrecognized(project.applied + project.pending) {
    sections.push([
      "Careful: an unrecognized statement may create a table that seems to be missing.",
    ])
  }

  render(sections)
}

// Names and statements come from other people's files, so they're made safe for a terminal.
fn render(sections: [Section]) -> Text {
  sections
    .filter(section => not section.is_empty())
    .map(section => section.map(line => "{printf.replace_control_chars(line)}\n").join(""))
    .join("\n")
}

fn ignored(names: [Text]) -> Section {
  if names.is_empty() { [] } else { ["Not read as scripts: {names.join(", ")}"] }
}

fn applied(project: Project) -> Section {
  if project.applied.is_empty() { return [] }
  ["Already applied, and so first in every order: {listed(project.applied)}"]
}

fn trial(tried: Trial, project: Project) -> Section {
  rest = tried.order[project.applied.size..]
  var lines: Section = ["By {tried.method.title}: {listed(rest)}"]
  lines.push(match tried.failure {
    some(failure) => "  fails at {explain(steps_of(tried.order), failure)}"
    none => "  works"
  })

  if not inquiry.matches_history(tried.method, project) {
    lines.push(
      "  on a new database, this method wouldn't begin with the applied scripts in their order"
    )
  }

  lines
}

fn listed(order: [Script]) -> Text {
  if order.is_empty() { "(nothing left to run)" } else { names_of(order).join(", ") }
}

fn explain(steps: [Step], failure: Failure) -> Text {
  earlier = steps[..failure.at]
  later = steps[failure.at + 1..]
  reason = match failure.problem {
    :taken(name) => {
      maker = earlier.last_where(step => step.action.made() == name) else panic("a step made it")
      "table {name} already exists, from {place(maker)}"
    }
    :missing(name) => "table {name} {why_missing(name, earlier, later)}"
  }

  "{place(steps[failure.at])}: {reason}"
}

fn why_missing(name: Str, earlier: [Step], later: [Step]) -> Text {
  if earlier.find_last_where(step => step.action.made() == name) is some(made_at) {
    remover = earlier[made_at..].first_where(step => step.action.removed() == name)
      else panic("a step removed it")
    if remover.action is :rename(_, to) { return "was renamed to {to} at {place(remover)}" }
    return "was dropped at {place(remover)}"
  }

  match later.first_where(step => step.action.made() == name) {
    some(maker) => "doesn't exist until {place(maker)}"
    none => "isn't created by any recognized statement"
  }
}

fn place(step: Step) -> Text { "{step.script}:{step.line}" }

fn unrecognized(found: [Script]) -> Section {
  claim result.size == 1 + found.sum(script => script.unrecognized.size)

  var lines = List<Text>()
  for script in found {
    for statement in script.unrecognized {
      span = if statement.last_line > statement.line { "-{statement.last_line}" } else { "" }
      lines.push("  {script.name}:{statement.line}{span}: {statement.excerpt}")
    }
  }

  if lines.is_empty() { return ["Every statement was recognized."] }
  lines.insert(0, "{lines.size.with_noun("unrecognized statement")}, which no rehearsal includes:")
  lines
}

fn has_unrecognized(found: [Script]) -> Bool {
  found.any(script => not script.unrecognized.is_empty())
}

fn conclusion(project: Project, findings: Findings) -> Section {
  match findings.verdict {
    :sorted(method, proposal) => {
      ["Proposed names, for the order by {method.title}:"]
        + renames(proposal)
        + cautions(project, findings.trials, proposal)
    }
    :searched(proposal) => {
      ["None of the three works. Proposed names, for an order that a search found:"]
        + renames(proposal)
        + ["Careful: this order suits the tables, but may not be the one that was intended."]
        + cautions(project, findings.trials, proposal)
    }
    :no_order if project.applied.is_empty() => ["No order works, so no names are proposed."]
    :no_order => ["No order that begins with the applied scripts works, so no names are proposed."]
    :gave_up => [
      "None of the three works, and the search for another gave up. Raise --search-limit.",
    ]
  }
}

fn renames(proposal: Proposal) -> Section {
  var rows = List<List<Text>>()
  for at, script in proposal.order { rows.push([script.name, "->", proposal.names[at]]) }
  unicode.format_table(rows, []).lines().map(row => "  {row}")
}

fn cautions(project: Project, trials: [Trial], proposal: Proposal) -> Section {
  var lines = Section()
  old_names = names_of(proposal.order)
  for tried in trials {
    if tried.failure is none and names_of(tried.order) != old_names {
      lines.push("Careful: the order by {tried.method.title} is different, and works too.")
    }
  }

  if has_unrecognized(proposal.order) {
    lines.push(
      "Careful: check the unrecognized statements by hand, since they may need another order."
    )
  }

  if names_of(project.applied) != proposal.names[..project.applied.size] {
    lines.push(
      "Careful: update the database's record of applied scripts, or it may run them again."
    )
  }

  lines
}
