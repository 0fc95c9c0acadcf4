// Draws projects that change and use columns, and compares their reports with a plain model of the
// rules. The model reads no SQL, and shares no code with the program.
import random
import ./history
import ./inquiry
import ./reading
import ./report
import ./resolution
import ./scripts { names_of }

type Alteration =
  | add(Text, is_excused: Bool)
  | drop(Text, is_excused: Bool)
  | rename(Text, to: Text)
  | modify(Text)
  | place(Text, after: Text)
  | add_foreign_key(Text, parent: Text, Text)

// What a statement does to its table.
type Verb =
  | create(List<Text>, is_excused: Bool)
  | create_from_select
  | rename(Text)
  | drop
  | alter(List<Alteration>)
  | insert(List<Text>)
  | insert_set(List<Text>)
  | update(List<Text>)
  | listed_add(Text)

data Statement { name: Text, verb: Verb }

fn Alteration.sql(self) -> Text {
  match self {
    :add(c, is_excused) => "ADD {if is_excused { "IF NOT EXISTS" } else { "COLUMN" }} {c} int"
    :drop(c, is_excused) => "DROP {if is_excused { "IF EXISTS" } else { "COLUMN" }} {c}"
    :rename(c, d) => "RENAME {c} TO {d}"
    :modify(c) => "MODIFY {c} int"
    :place(c, d) => "MODIFY {c} int AFTER {d}"
    :add_foreign_key(c, parent, d) => "ADD FOREIGN KEY ({c}) REFERENCES {parent} ({d})"
  }
}

// Whether two changes share one ADD or one DROP, where they can.
type Lists = unused | bare | in_parentheses

fn list_sql(alterations: [Alteration], lists: Lists) -> Text {
  one_by_one = alterations.map(it => it.sql()).join(", ")
  match alterations {
    _ if lists is :unused => one_by_one
    [:add(c, false), :add(d, false)] if lists is :in_parentheses => "ADD ({c} int, {d} int)"
    [:add(c, false), :add(d, false)] => "ADD {c} int, {d} int"
    [:add(c, false), :add_foreign_key(d, parent, e)] =>
      "ADD {c} int, FOREIGN KEY ({d}) REFERENCES {parent} ({e})"
    [:drop(c, false), :drop(d, false)] => "DROP COLUMN {c}, {d}"
    else => one_by_one
  }
}

fn Statement.sql(self, lists: Lists) -> Text {
  match @verb {
    :create(columns, is_excused) =>
      "CREATE TABLE {if is_excused { "IF NOT EXISTS" } else { "" }} {@name} ({columns.join(", ")});"
    :create_from_select => "CREATE TABLE {@name} AS SELECT 1;"
    :rename(to) => "ALTER TABLE {@name} RENAME TO {to};"
    :drop => "DROP TABLE {@name};"
    :alter(alterations) => "ALTER TABLE {@name} {list_sql(alterations, lists)};"
    :insert(columns) => "INSERT INTO {@name} ({columns.join(", ")}) VALUES (1);"
    :insert_set(columns) => "INSERT INTO {@name} SET {columns.map(c => "{c} = 1").join(", ")};"
    :update(columns) => "UPDATE {@name} SET {columns.map(c => "{c} = 1").join(", ")};"
    :listed_add(c) => "ALTER TABLE IF EXISTS {@name} ADD {c} int;"
  }
}

fn sql_of(script: [Statement], lists: Lists) -> Text { script.map(it => it.sql(lists)).join("\n") }

fn Statement.gives(self, name: Text, column: Text) -> Bool {
  @name == name and match @verb {
    :create(columns, _) => columns.has(column)
    :alter(alterations) => alterations.any(it => it is :add(c, _) | :rename(_, c) and c == column)
    else => false
  }
}

fn pick(edit rng: random.Rng, words: Str) -> Text { words.words().list()[rng.below(3)] }

fn random_alteration(edit rng: random.Rng) -> Alteration {
  (c, d) = (pick(edit rng, "x y z"), pick(edit rng, "x y z"))
  match rng.below(12) {
    0 | 1 | 2 => :add(c, rng.below(3) == 0)
    3 | 4 => :drop(c, rng.below(3) == 0)
    5 | 6 | 7 => :rename(c, d)
    8 => :modify(c)
    9 | 10 => :place(c, d)
    else => :add_foreign_key(c, pick(edit rng, "a a b"), d)
  }
}

fn random_statement(edit rng: random.Rng, names: Str) -> Statement {
  columns = List.filled_by(1 + rng.below(2), _ => pick(edit rng, "x y z"))
  verb: Verb = match rng.below(20) {
    0 | 1 | 2 => :create(columns, rng.below(2) == 0)
    3 => :create_from_select
    4 | 5 | 6 => :rename(pick(edit rng, "a b c"))
    7 => :drop
    8 | 9 | 10 => if rng.below(2) == 0 { :insert(columns) } else { :insert_set(columns) }
    11 | 12 | 13 => :update(columns)
    14 => :listed_add(columns[0])
    else => :alter(List.filled_by(1 + rng.below(2), _ => random_alteration(edit rng)))
  }

  Statement { name: pick(edit rng, names), verb }
}

// `made` has the place that made each column that's there, and `lost` what became of the others.
data Table { is_known: Bool, made: Map<Text, Text> = Map(), lost: Map<Text, Text> = Map() }

type TableFailure {}
data ColumnFailure { name: Text, column: Text, reason: Text? }

type Database { statements: List<Statement>, tables: Map<Text, Table> = Map() }

fn Database.is_own(self, name: Text, column: Text, later: [Text] = []) -> Bool {
  not later.has(name) and @statements.any(it => {
    it.gives(name, column)
      or (it.verb == :rename(name) and @is_own(it.name, column, later + [name]))
  })
}

fn Database.use(self, name: Text, column: Text) {
  found = @tables[name]
  if found.is_known and @is_own(name, column) and not found.made.has(column) {
    fail ColumnFailure { name, column, reason: found.lost.get(column) }
  }
}

fn Database.add(edit self, name: Text, column: Text, place: Text) {
  edit found = @tables[name]
  if found.is_known and found.made.get(column) is some(maker) {
    fail ColumnFailure { name, column, reason: "already exists, from {maker}" }
  }

  found.made[column] = place
}

fn Database.lose(edit self, name: Text, column: Text, how: Text) {
  edit found = @tables[name]
  if found.made.swap_remove(column) is not none { found.lost[column] = how }
}

fn Database.alter(edit self, name: Text, alterations: [Alteration], place: Text) {
  if alterations.any(it => it is :add_foreign_key(_, parent, _) and not @tables.has(parent)) {
    fail TableFailure {}
  }

  for alteration in alterations {
    match alteration {
      :add(c, is_excused) => if not (is_excused and @tables[name].made.has(c)) {
        @add(name, c, place)
      }
      :drop(c, is_excused) => {
        if not is_excused { @use(name, c) }
        @lose(name, c, "was dropped at {place}")
      }
      :rename(c, d) => {
        @use(name, c)
        @add(name, d, place)
        @lose(name, c, "was renamed to {d} at {place}")
      }
      :modify(c) | :place(c, _) => @use(name, c)
      :add_foreign_key(_, _, _) => {}
    }
  }

  for alteration in alterations {
    if alteration is :place(_, d) { @use(name, d) }
    if alteration is :add_foreign_key(c, parent, d) {
      @use(name, c)
      @use(parent, d)
    }
  }
}

fn Database.run(edit self, statement: Statement, place: Text) {
  name = statement.name
  match (statement.verb, @tables.has(name)) {
    (:listed_add(_), _) | (:create(_, true), true) => {}
    (:create(columns, _), false) => @tables[name] = Table {
      is_known: true,
      made: Map.of(columns, c => (c, place)),
    }
    (:create_from_select, false) => @tables[name] = Table { is_known: false }
    (:rename(to), true) if not @tables.has(to) => {
      moved = @tables.swap_remove(name) else panic("it's there")
      @tables[to] = moved
    }
    (:drop, true) => _ = @tables.swap_remove(name)
    (:alter(alterations), true) => @alter(name, alterations, place)
    (:insert(columns) | :insert_set(columns) | :update(columns), true) => for c in columns {
      @use(name, c)
    }
    else => fail TableFailure {}
  }
}

// Each script has a statement on each line. They're in order by plain numbers.
type Model { scripts: Map<Text, List<Statement>> }

// The report's words for the order, up to the name of a table that fails.
fn Model.verdict(self, order: [Text]) -> Text {
  var database = Database { statements: @scripts.values().flat_map(script => script) }
  var all = List<(Text, Statement)>()
  for script in order {
    for at, statement in @scripts[script] { all.push(("{script}:{at + 1}", statement)) }
  }

  for at, (place, statement) in all {
    database.run(statement, place) catch e {
      ColumnFailure(ColumnFailure { name, column, reason }) =
        e else return "fails at {place}: table"
      giver = all[at + 1..].first_where(it => it.1.gives(name, column))
      why = reason else giver.map(it => "doesn't exist until {it.0}") else "is missing"
      return "fails at {place}: column {name}.{column} {why}"
    }
  }

  "works"
}

fn Model.first_working_order(self, start: [Text]) -> List<Text>? {
  if @verdict(start) != "works" { return none }
  for script in @scripts.keys().filter(it => not start.has(it)) {
    if @first_working_order(start + [script]) is some(order) { return order }
  }

  if start.size == @scripts.size { copy start } else { none }
}

// Most statements work in the order that they're drawn, which isn't that of the scripts' names.
fn random_model(edit rng: random.Rng) -> Model {
  names: List<Text> = ["00", "2", "03", "10"]
  var model = Model { scripts: Map.of(names, name => (name, List<Statement>())) }
  order = names[..1] + rng.sample(names[1..], 3)
  if rng.below(4) > 0 {
    model.scripts["00"].push(Statement { name: "a", verb: :create(["x", "y"], false) })
  }

  tables = ["a a a", "a a b", "a b c"][rng.below(3)]
  rarity = [1, 4, 20][rng.below(3)]  // A table's failure would often hide a column's.
  for script in order {
    size = 1 + rng.below(if script == order[0] { 4 } else { 2 })
    while model.scripts[script].size < size {
      worked = model.verdict(order) == "works"
      statement = random_statement(edit rng, tables)
      is_for_columns = statement.verb is :alter(_) | :insert(_) | :insert_set(_) | :update(_)
      if script != order[0] and not is_for_columns and rng.below(rarity) > 0 { continue }

      model.scripts[script].push(statement)
      if worked and model.verdict(order) != "works" and rng.below(200) > 0 {
        _ = model.scripts[script].pop()
      }
    }
  }

  model
}

test "failures, their reasons and the search's order agree with a model of columns" {
  set_time_limit(120s)
  var rng = random.new(1), seen = Map<Text, Int>()
  for round in 0..5000 {
    model = random_model(edit rng)
    drafts = model.scripts.map((name, it) => reading.parse(name, sql_of(it, :unused)))

    // A list means just what its changes do one by one.
    for lists in [Lists.bare, Lists.in_parentheses] {
      listed = model.scripts.map((name, it) => reading.parse(name, sql_of(it, lists)))
      expect resolution.resolve(listed).map(it => it.steps)
        == resolution.resolve(drafts).map(it => it.steps)
    }

    applied = rng.sample(model.scripts.keys(), Int(round % 4 == 0))
    project = history.divide(resolution.resolve(drafts), applied)
    findings = inquiry.investigate(project, 1000)

    text = report.render(report.write([], project, findings))
    lines = text.lines().filter(line => line == "  works" or line.starts_with("  fails at "))
    for at, trial in findings.trials {
      (before, table_failure) = lines[at].trim().cut_text(": table ")
      expect model.verdict(names_of(trial.order))
        == if table_failure is none { before } else { "{before}: table" }
      for reason in ["already", "dropped", "renamed", "until", "missing"] {
        if before.contains(reason) { seen.increment(reason) }
      }
    }

    seen.increment(findings.verdict.name)
    if findings.verdict is not :sorted(_, _) {
      expect findings.verdict is not :gave_up
      expect findings.verdict.proposal().map(it => names_of(it.order))
        == model.first_working_order(applied)
    }
  }

  expect seen.size == 8 and seen.all((_, count) => count > 40)
}
