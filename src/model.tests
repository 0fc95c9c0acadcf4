// Draws projects from statements whose meaning is known, and compares all that's found out about
// them with a plain model of a database. The model reads no SQL, and shares no code with the
// program.
import random
import system { FakeDisk }
import ./folder
import ./history
import ./inquiry
import ./scripts { names_of, steps_of }

// A way to write a name, the table that it means, and whether the database comes with that table.
table Name    | sql: Str                     | means: Str                   | is_built_in: Bool {
  users       | "users"                      | "users"                      | false
  dumped      | "public.users"               | "users"                      | false
  in_dbo      | "[DBO].[Users]"              | "users"                      | false
  in_main     | "main.orders"                | "orders"                     | false
  orders      | "Orders"                     | "orders"                     | false
  dual        | "DUAL"                       | "dual"                       | true
  master      | "sqlite_master"              | "sqlite_master"              | true
  jobs        | "pg_jobs"                    | "pg_jobs"                    | true
  quoted_jobs | "\"PG_Jobs\""                | "PG_Jobs"                    | true
  public_jobs | "public.pg_jobs"             | "pg_jobs"                    | false
  shop_jobs   | "shop.pg_jobs"               | "shop.pg_jobs"               | false
  columns     | "INFORMATION_SCHEMA.COLUMNS" | "information_schema.columns" | true
  objects     | "[sys].[objects]"            | "sys.objects"                | true
  serial      | "users_id_seq"               | "users_id_seq"               | false
  serial_2    | "People_ID_Seq"              | "people_id_seq"              | false
  serial_3    | "\"Staff_id_seq\""           | "Staff_id_seq"               | false
}

// A way to write a setting, and whether it leaves foreign keys checked. With none, it has no say.
table Setting | sql: Str                                         | checks: Bool? {
  pragma_off  | "PRAGMA foreign_keys=OFF"                        | false
  pragma_zero | "pragma main.Foreign_Keys ( 0 )"                 | false
  pragma_no   | "PRAGMA foreign_keys = no"                       | false
  set_off     | "set Foreign_Key_Checks = off"                   | false
  set_among   | "SET a = f(1, 2), @@SESSION.FOREIGN_KEY_CHECKS=0, b = 1" | false
  dump_start  | "/*!40014 SET @OLD=@@FOREIGN_KEY_CHECKS, FOREIGN_KEY_CHECKS=0 */" | false
  pragma_on   | "PRAGMA foreign_keys = ON"                       | true
  set_false   | "SET FOREIGN_KEY_CHECKS = false"                 | true
  set_twice   | "SET FOREIGN_KEY_CHECKS=0, FOREIGN_KEY_CHECKS=1" | true
  dump_end    | "/*!40014 SET FOREIGN_KEY_CHECKS=@OLD */"        | true
  question    | "PRAGMA foreign_keys"                            | none
  variable    | "SET @FOREIGN_KEY_CHECKS=0, @OLD_FOREIGN_KEY_CHECKS=0" | none
  other       | "SET UNIQUE_CHECKS=0, @OLD=@@FOREIGN_KEY_CHECKS" | none
}

// Statements that are listed, though it's plain which name they create or drop.
table Maker | sql: Str {
  sequence  | "CREATE SEQUENCE NAME"
  view      | "CREATE OR REPLACE TEMP VIEW NAME AS SELECT * FROM nowhere"
  stored    | "create materialized view if not exists NAME as select 1"
  temporary | "CREATE TEMPORARY TABLE NAME (id int REFERENCES nowhere)"
  like      | "CREATE UNLOGGED TABLE NAME (LIKE nowhere)"
  virtual   | "CREATE VIRTUAL TABLE IF NOT EXISTS NAME USING fts5 (x)"
}

table Remover | sql: Str {
  sequence    | "DROP SEQUENCE NAMES"
  view        | "DROP VIEW IF EXISTS NAMES CASCADE"
  stored      | "drop materialized view NAMES"
  temporary   | "DROP TEMPORARY TABLE IF EXISTS NAMES"
  purge       | "DROP TABLE NAMES PURGE"
}

type Statement =
  | create(Name)
  | create_referring(Name, to: Name)
  | add_foreign_key(Name, to: Name)
  | join(Name, Name)
  | rename(Name, to: Name)
  | alter_rename(Name, to: Name)
  | drop(Name)
  | listed_create(Maker, Name)
  | listed_drop(Remover, Name, Name)
  | change_owner(Name)
  | change_owner_and_more(Name)
  | set(Setting)

fn Statement.sql(self) -> Text {
  match self {
    :create(a) => "CREATE TABLE {a.sql} (id int);"
    :create_referring(a, b) => "CREATE TABLE {a.sql} (id int REFERENCES {b.sql});"
    :add_foreign_key(a, b) => "ALTER TABLE {a.sql} ADD FOREIGN KEY (id) REFERENCES {b.sql} (id);"
    :join(a, b) => "SELECT * FROM {a.sql} JOIN {b.sql} USING (id);"
    :rename(a, b) => "RENAME TABLE {a.sql} TO {b.sql};"
    :alter_rename(a, b) => "ALTER TABLE {a.sql} RENAME TO {b.sql};"
    :drop(a) => "DROP TABLE {a.sql};"
    :listed_create(maker, a) => "{maker.sql.replace("NAME", a.sql)};"
    :listed_drop(remover, a, b) => "{remover.sql.replace("NAMES", "{a.sql}, {b.sql}")};"
    :change_owner(a) => "ALTER TABLE {a.sql} OWNER TO app;"
    :change_owner_and_more(a) => "ALTER TABLE {a.sql} OWNER TO app, ADD x int;"
    :set(setting) => "{setting.sql};"
  }
}

fn random_setting(edit rng: random.Rng) -> Setting { Setting.all[rng.below(Setting.all.size)] }

fn random_statement(edit rng: random.Rng, names: [Name]) -> Statement {
  a = names[rng.below(names.size)]
  b = names[rng.below(names.size)]
  choices: List<Statement> = [
    :create(a),
    :create(a),
    :create_referring(a, b),
    :add_foreign_key(a, b),
    :join(a, b),
    :rename(a, b),
    // With a schema on the old name, the new one would be in that schema too.
    if a.means.has('.') { :rename(a, b) } else { :alter_rename(a, b) },
    :drop(a),
    :listed_create(Maker.all[rng.below(Maker.all.size)], a),
    :listed_create(Maker.all[rng.below(Maker.all.size)], a),
    :listed_drop(Remover.all[rng.below(Remover.all.size)], a, b),
    :change_owner(a),
    :change_owner(a),
    :change_owner_and_more(a),
    :set(random_setting(edit rng)),
  ]
  choices[rng.below(choices.size)]
}

// Like dumps, many scripts begin with settings.
fn random_script(edit rng: random.Rng, names: [Name]) -> List<Statement> {
  var statements = List<Statement>()
  for _ in 0..rng.below(3) { statements.push(:set(random_setting(edit rng))) }
  for _ in 0..=rng.below(2) { statements.push(random_statement(edit rng, names)) }
  statements
}

// Each script has a statement on each line.
type Model { scripts: Map<Text, List<Statement>>, reads_columns: Bool }

fn Model.statements(self) -> List<Statement> { @scripts.values().flat_map(script => script) }

fn Name.is_serial(self) -> Bool { self is :serial | :serial_2 | :serial_3 }

// `later` has the names that this one would be renamed to, which mustn't vouch for it in turn.
fn Model.is_own(self, name: Name, later: [Name] = []) -> Bool {
  not later.has(name) and @statements().any(statement => match statement {
    :create(made) | :create_referring(made, _) | :rename(_, made) => made.means == name.means
    :alter_rename(from, to) => to.means == name.means and @renames_a_table(from, to, later + [name])
    else => false
  })
}

fn Model.renames_a_table(self, from: Name, to: Name, later: [Name] = []) -> Bool {
  not (from.is_serial() and to.is_serial())
    or @statements()
      .any(it => it is :create(made) | :create_referring(made, _) and made.is_serial())
    or @is_own(from, later)
}

fn Model.can_use(self, name: Name, tables: Set<Text>) -> Bool {
  tables.has(name.means) or (name.is_built_in and not @is_own(name))
}

fn Model.unrecognized_lines(self, script: Str) -> List<Int> {
  var lines = List<Int>()
  for at, statement in @scripts[script] {
    is_listed = match statement {
      :listed_create(_, _) | :listed_drop(_, _, _) | :set(_) => true
      :change_owner(a) => not @is_own(a)
      :alter_rename(a, b) => not @renames_a_table(a, b)
      else => false
    }

    if is_listed { lines.push(at + 1) }
  }

  lines
}

fn Model.first_failure(self, order: [Text]) -> (Text, Int)? {
  var tables = Set<Text>()
  var has_x = Map<Text, Bool>()  // For each table whose columns are known.
  for script in order {
    var checks = true
    for at, statement in @scripts[script] {
      if statement is :alter_rename(a, b) and not @renames_a_table(a, b) { continue }
      can_run = match statement {
        :create(a) => not tables.has(a.means)
        :create_referring(a, b) =>
          not tables.has(a.means) and (a.means == b.means or @can_use(b, tables) or not checks)
        :add_foreign_key(a, b) => @can_use(a, tables) and (@can_use(b, tables) or not checks)
        :join(a, b) => @can_use(a, tables) and @can_use(b, tables)
        :rename(a, b) | :alter_rename(a, b) => tables.has(a.means) and not tables.has(b.means)
        :drop(a) => tables.has(a.means)
        :change_owner_and_more(a) =>
          @can_use(a, tables) and not (@reads_columns and has_x.get(a.means) == true)
        :change_owner(a) => tables.has(a.means) or not @is_own(a)
        :listed_create(_, _) | :listed_drop(_, _, _) | :set(_) => true
      }

      if not can_run { return (script, at + 1) }
      if statement is :set(setting) { checks = setting.checks else checks }
      match statement {
        :create(a) | :create_referring(a, _) => has_x[a.means] = false
        :change_owner_and_more(a) if has_x.has(a.means) => has_x[a.means] = true
        :rename(a, b) | :alter_rename(a, b) => if has_x.swap_remove(a.means) is some(kept) {
          has_x[b.means] = kept
        }
        :drop(a) => _ = has_x.swap_remove(a.means)
        else => {}
      }

      if statement is :drop(gone) | :rename(gone, _) | :alter_rename(gone, _) {
        _ = tables.swap_remove(gone.means)
      }

      if statement is :create(made)
          | :create_referring(made, _)
          | :rename(_, made)
          | :alter_rename(_, made) {
        tables.add(made.means)
      }

      if statement is :listed_create(_, made) and not @is_own(made) { tables.add(made.means) }
      if statement is :listed_drop(_, a, b) {
        for gone in [a, b] {
          if not @is_own(gone) { _ = tables.swap_remove(gone.means) }
        }
      }
    }
  }

  none
}

fn Model.can_finish(self, order: [Text]) -> Bool {
  rest = @scripts.keys().filter(script => not order.has(script))
  @first_failure(order) is none
    and (rest.is_empty() or rest.any(script => @can_finish(order + [script])))
}

test "failures, verdicts and unrecognized statements agree with a model database"
    with Fs, Disk, FileInfo, FileControl = FakeDisk.new() {
  set_time_limit(120s)
  var rng = random.new(1), sorted = 0, searched = 0, refused = 0
  for round in 0..8000 {
    // With few names, statements often meet at the same table.
    names = rng.sample(Name.all.filter(name => name.is_serial() == (round >= 6000)), 2)
      + if round >= 7000 { [Name.users] } else { [] }
    var model = Model { scripts: Map(), reads_columns: round % 3 > 0 }
    for script in ["1.sql", "02.sql", "10.sql"] {
      statements = random_script(edit rng, names)
      Fs.files["db/{script}"] = statements.map(it => it.sql()).join("\n").into_bytes()
      model.scripts[script] = statements
    }

    applied = rng.sample(model.scripts.keys(), round % 2)
    found = folder.read("db", model.reads_columns).scripts
    for script in found {
      expect script.unrecognized.map(it => it.line) == model.unrecognized_lines(script.name)
    }

    findings = inquiry.investigate(history.divide(found, applied), 1000)
    for trial in findings.trials {
      steps = steps_of(trial.order)
      expect trial.failure.map(it => (steps[it.at].script, steps[it.at].line))
        == model.first_failure(names_of(trial.order))
    }

    if findings.verdict.proposal() is some(proposal) {
      expect model.first_failure(names_of(proposal.order)) is none
      if findings.verdict is :searched(_) { searched += 1 } else { sorted += 1 }
    } else {
      expect not model.can_finish(applied)
      refused += 1
    }
  }

  expect sorted > 100 and searched > 20 and refused > 100
}
