// Words the findings for a person. Each section is a list of lines.
import printf
import unicode
import ./causes
import ./history { Project }
import ./inquiry { Findings, Proposal, Trial, Verdict }
import ./rehearsal { Failure, Step }
import ./scripts { Script, Unrecognized, all_steps, names_of, steps_of }
import ./sorting { Method }

pub type Section = List<Text>

// The section names the method and its order, and then says "works" or where its failure is.
spec fn shows_trial(section: Section, tried: Trial, project: Project) -> Bool {
  rest = tried.order[min(project.applied.size, tried.order.size)..]
  names = if rest.is_empty() { "(nothing left to run)" } else { rest.map(it => it.name).join(", ") }
  section.size >= 2 and section[0] == "By {tried.method.title}: " + names and match tried.failure {
    some(failure) => all_steps(tried.order).get(failure.at) is some(step)
      and section[1].starts_with("  fails at {step.script}:{step.line}: ")
    none => section[1] == "  works"
  }
}

// Below its heading, the section has a line for each unrecognized statement.
spec fn shows_unrecognized(section: Section, found: [Script]) -> Bool {
  section.size == 1 + found.sum(script => script.unrecognized.size) and every script in found {
    every statement in script.unrecognized { section.has(listing(script.name, statement)) }
  }
}

spec fn listing(script: Text, statement: Unrecognized) -> [u8] {
  if statement.last_line > statement.line {
    "  {script}:{statement.line}-{statement.last_line}: {statement.excerpt}"
  } else {
    "  {script}:{statement.line}: {statement.excerpt}"
  }
}

// A section names each file that isn't read as a script.
pub spec fn shows_ignored(sections: [Section], names: [Text]) -> Bool {
  names.is_empty() or any section in sections {
    section.size == 1 and section[0] == "Not read as scripts: " + names.join(", ")
  }
}

// The section gives the script and the first line of each Down section.
spec fn shows_down_sections(section: Section, found: [Script]) -> Bool {
  every script in found {
    every line in script.down_lines {
      any places: List<Text> {
        places.has("{script.name}:{line}")
          and section.size == 1
          and section[0] == "Down sections left out: " + places.join(", ")
      }
    }
  }
}

// Below its heading, the section has each script's old name and its new one, in the proposed order.
spec fn shows_verdict(section: Section, verdict: Verdict) -> Bool {
  section.size >= 1 and match verdict {
    :sorted(method, proposal) => section[0] == "Proposed names, for the order by {method.title}:"
      and begins_with_renames(section[1..], proposal)
    :searched(proposal) => section[0].ends_with("for an order that a search found:")
      and begins_with_renames(section[1..], proposal)
    :no_order => section[0].starts_with("No order")
    :gave_up =>
      section[0].starts_with("None of the three works, and the search for another gave up")
  }
}

spec fn begins_with_renames(lines: [Text], proposal: Proposal) -> Bool {
  lines.size >= proposal.order.size
    and every at, script in proposal.order { is_rename(lines[at], script.name, proposal.names[at]) }
}

spec fn is_rename(line: [u8], old_name: Text, new_name: Text) -> Bool {
  padding = line.size - "  {old_name}  ->  {new_name}".size
  padding >= 0 and line == "  " + old_name + repeated_byte(' ', padding) + "  ->  " + new_name
}

pub spec fn shows(sections: [Section], project: Project, findings: Findings) -> Bool {
  (every tried in findings.trials {
    any section in sections { shows_trial(section, tried, project) }
  })
    and (any section in sections {
      shows_unrecognized(section, project.applied + project.pending)
    })
    and (any section in sections {
      shows_down_sections(section, project.applied + project.pending)
    })
    and (any section in sections { shows_verdict(section, findings.verdict) })
}

// If an applied script gets a new name, the section ends by saying that they couldn't be kept.
spec fn admits_renaming(section: Section, project: Project, verdict: Verdict) -> Bool {
  verdict.proposal() is not some(proposal)
    or inquiry.keeps_names(proposal, project)
    or (section.last() is some(line)
      and line == "Careful: the applied scripts couldn't keep their names.")
}

pub spec fn keeps_names_or_says_so(
  sections: [Section],
  project: Project,
  verdict: Verdict,
) -> Bool {
  any section in sections {
    shows_verdict(section, verdict) and admits_renaming(section, project, verdict)
  }
}

pub fn write(
  ignored_names: [Text],
  project: Project,
  findings: Findings,
  keeps_applied: Bool = false,
) -> List<Section> {
  claim shows(result, project, findings) and shows_ignored(result, ignored_names)
  claim if keeps_applied { keeps_names_or_says_so(result, project, findings.verdict) }

  found = Method.numbers.sorted(project.applied + project.pending)
  var sections: List<Section> = [ignored(ignored_names), applied(project), down_sections(found)]
  for tried in findings.trials { sections.push(trial(tried, project)) }
  sections.push(unrecognized(found))
  sections.push(conclusion(project, findings, keeps_applied))
  if findings.verdict.proposal() is none and has_unrecognized(found) {
    sections.push([
      "Careful: an unrecognized statement may create a table that seems to be missing.",
    ])
  }

  sections.push(spellings(found))
  sections
}

// Names and statements come from other people's files, so they're made safe for a terminal.
pub fn render(sections: [Section]) -> Text {
  // Each section is there whole, with its lines in order.
  claim every section in sections { result.contains(render_section(section)) }

  var text = ""
  for section in sections {
    if not text.is_empty() and not section.is_empty() { text.push('\n') }
    text.add(render_section(section))
  }

  text
}

fn render_section(section: Section) -> Text {
  claim result == section.flat_map(line => printf.replace_control_chars(line).bytes + "\n")

  var text = ""
  for line in section {
    text.add(printf.replace_control_chars(line))
    text.push('\n')
  }

  text
}

fn ignored(names: [Text]) -> Section {
  if names.is_empty() { [] } else { ["Not read as scripts: {names.join(", ")}"] }
}

fn applied(project: Project) -> Section {
  if project.applied.is_empty() { return [] }
  ["Already applied, and so first in every order: {joined_names(project.applied)}"]
}

fn down_sections(found: [Script]) -> Section {
  claim shows_down_sections(result, found)

  places = found.flat_map(script => script.down_lines.map(line => "{script.name}:{line}"))
  if places.is_empty() { [] } else { ["Down sections left out: {places.join(", ")}"] }
}

fn trial(tried: Trial, project: Project) -> Section {
  claim shows_trial(result, tried, project)

  rest = tried.order[project.applied.size..]
  var lines: Section = ["By {tried.method.title}: {joined_names(rest)}"]
  lines.push(match tried.failure {
    some(failure) => "  fails at {explain(steps_of(tried.order), failure)}"
    none => "  works"
  })

  if not inquiry.matches_history(tried.method, project) {
    lines.push(
      "  on a new database, this method wouldn't begin with the applied scripts in their order"
    )
  }

  lines
}

fn joined_names(order: [Script]) -> Text {
  if order.is_empty() { "(nothing left to run)" } else { names_of(order).join(", ") }
}

fn explain(steps: [Step], failure: Failure) -> Text {
  subject = match failure.problem {
    :taken(name) | :missing(name) => "table {name}"
    :taken_column(column) | :missing_column(column) => "column {column.table_name}.{column.name}"
  }

  reason = match causes.find(steps, failure) {
    :made(step) => "already exists, from {place(step)}"
    :dropped(step) => "was dropped at {place(step)}"
    :renamed(step, to) => "was renamed to {to} at {place(step)}"
    :made_later(step) => "doesn't exist until {place(step)}"
    :never_made if failure.problem is :missing(_) => "isn't created by any recognized statement"
    :never_made => "is missing"
  }

  "{place(steps[failure.at])}: {subject} {reason}"
}

fn place(step: Step) -> Text { "{step.script}:{step.line}" }

fn unrecognized(found: [Script]) -> Section {
  claim shows_unrecognized(result, found)

  var lines = List<Text>()
  for script in found {
    for statement in script.unrecognized {
      span = if statement.last_line > statement.line { "-{statement.last_line}" } else { "" }
      lines.push("  {script.name}:{statement.line}{span}: {statement.excerpt}")
    }
  }

  if lines.is_empty() { return ["Every statement was recognized."] }
  lines.insert(0, "{lines.size.with_noun("unrecognized statement")}, which no rehearsal includes:")
  lines
}

fn has_unrecognized(found: [Script]) -> Bool {
  found.any(script => not script.unrecognized.is_empty())
}

fn conclusion(project: Project, findings: Findings, keeps_applied: Bool) -> Section {
  claim shows_verdict(result, findings.verdict)
  claim if keeps_applied { admits_renaming(result, project, findings.verdict) }

  match findings.verdict {
    :sorted(method, proposal) => {
      ["Proposed names, for the order by {method.title}:"]
        + renames(proposal)
        + cautions(project, findings.trials, proposal, keeps_applied)
    }
    :searched(proposal) => {
      ["None of the three works. Proposed names, for an order that a search found:"]
        + renames(proposal)
        + ["Careful: this order suits the tables, but may not be the one that was intended."]
        + cautions(project, findings.trials, proposal, keeps_applied)
    }
    :no_order if project.applied.is_empty() => ["No order works, so no names are proposed."]
    :no_order => ["No order that begins with the applied scripts works, so no names are proposed."]
    :gave_up => [
      "None of the three works, and the search for another gave up. Raise --search-limit.",
    ]
  }
}

fn renames(proposal: Proposal) -> Section {
  claim result.size == proposal.order.size and begins_with_renames(result, proposal)

  widths =
    proposal.order.map(script => unicode.display_width(printf.replace_control_chars(script.name)))
  widest = widths.max() else 0
  var lines = Section()
  for at, script in proposal.order {
    lines.push(rename(script.name, widest - widths[at], proposal.names[at]))
  }

  lines
}

fn rename(old_name: Str, padding: Size, new_name: Str) -> Text {
  claim is_rename(result, old_name, new_name)

  "  {old_name}{" ".repeat(padding)}  ->  {new_name}"
}

fn cautions(project: Project, trials: [Trial], proposal: Proposal, keeps_applied: Bool) -> Section {
  var lines = Section()
  old_names = names_of(proposal.order)
  for tried in trials {
    if tried.failure is none and names_of(tried.order) != old_names {
      lines.push("Careful: the order by {tried.method.title} is different, and works too.")
    }
  }

  if has_unrecognized(proposal.order) {
    lines.push(
      "Careful: check the unrecognized statements by hand, since they may need another order."
    )
  }

  if names_of(project.applied) != proposal.names[..project.applied.size] {
    lines.push(
      "Careful: update the database's record of applied scripts, or it may run them again."
    )
    if keeps_applied {
      lines.push("Careful: the applied scripts couldn't keep their names.")
    }
  }

  lines
}

// Databases disagree on whether "Users" and Users are one table. Here they're two.
fn spellings(found: [Script]) -> Section {
  var names = Set<Text>()
  for script in found {
    for step in script.steps {
      if step.action is :use(name) { names.add(name) }
      if step.action.made() is some(name) { names.add(name) }
      if step.action.removed() is some(name) { names.add(name) }
    }
  }

  groups = names.keys().group_by(name => name.lower_ascii()).values().filter(it => it.size > 1)
  groups
    .map(it => "Careful: some databases take these for one table: {it.sorted().join(", ")}")
    .sorted()
}
