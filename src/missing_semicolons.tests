// SQL Server needs no semicolon between statements.
import server/scenarios
import ./helpers { expect_report, read_script }
import ./rehearsal { Action }
import ./scripts { Script }

test "a block is listed with the statement above it" with scenarios {
  files = [
    (
      "db/1.sql",
      """
        USE shop
        IF @reset = 1
        BEGIN
          PRINT 'x';
          DROP TABLE old;
        END
        """,
    ),
    ("db/2.sql", "CREATE TABLE old (id int);"),
  ]
  expect_report(files, """
    By plain numbers: 1.sql, 2.sql
      works

    By strverscmp: 1.sql, 2.sql
      works

    By bytes: 1.sql, 2.sql
      works

    1 unrecognized statement, which no rehearsal includes:
      1.sql:1-6: USE shop IF @reset = 1 BEGIN PRINT 'x'; DROP TABLE old; END

    Proposed names, for the order by plain numbers:
      1.sql  ->  001.sql
      2.sql  ->  002.sql
    Careful: check the unrecognized statements by hand, since they may need another order.

    """)
}

fn actions_on_line(script: Script, line: Int) -> List<Action> {
  script.steps.filter(step => step.line == line).map(step => step.action)
}

// These end in many ways, and some have a word that could be taken for part of a block.
const statements_above: List<Text> = [
  "use shop",
  "use $\{database}",
  "set nocount on",
  "set @low = @to",
  "set @name = @table",
  "print 'x'",
  "begin transaction",
  "commit",
  "done:",
  "create table a (begin date)",
  "alter table a drop column x",
  "drop table if exists a, #b",
  "update a set x = case when y then 1 else 2 end",
  "update a set x = ?",
  "delete from a output deleted.*",
  "select * from a for update",
  "select * from a order by x offset 1 rows fetch next 1 rows only",
]

const blocks: List<Text> = [
  "begin BODY end",
  "begin try BODY end try begin catch BODY end catch",
  "if @x = 1 begin BODY end",
  "if @x = $\{x} begin; BODY end",
  "if (@x = 1) print 'x' else begin BODY end",
  "if not exists (select 1 from b) begin; BODY end else begin BODY end",
  "while @from < @to begin begin BODY end BODY end",
  "create trigger t after insert on b begin BODY end",
  "create procedure p as begin BODY end",
]

const bodies: List<Text> = [
  "print 'x'; drop table old;",
  "select * from old",
  "log.note('x'); drop table old;",
  "select case when x then 1 end; drop table old;",
  "end_run: end conversation @c; drop table old;",
]

test "a block's body is never rehearsed, and what follows the block is" {
  block = blocks[each(0..blocks.size)].replace("BODY", bodies[each(0..bodies.size)])
  for above in statements_above {
    for ending in ["", ";"] {
      script = read_script("{above}{ending}\n{block};\ntruncate z;")
      expect script.unrecognized.any(it => it.line <= 2 and it.last_line == 2)
      expect script.steps.all(step => not "{step.action}".contains("old"))
      expect actions_on_line(script, 3) == [:use("z")]
    }
  }
}

test "a procedure's body needs no BEGIN, and goes on to GO" {
  above = statements_above[each(0..statements_above.size)]
  start = each("set nocount on", "begin tran")
  script = read_script("{above}\ncreate procedure p as {start};\ndrop table old;\nGO\ntruncate z;")
  expect actions_on_line(script, 3).is_empty() and actions_on_line(script, 5) == [:use("z")]
}

test "a transaction isn't a block" {
  above = statements_above[each(0..statements_above.size)]
  start = each(
    "begin",
    "begin transaction",
    "begin tran load",
    "begin immediate",
    "if @@trancount = 0 begin tran",
    "if @x = 1 begin begin tran; drop table old; commit; end",
  )
  script = read_script("{above}{each("", ";")}\n{start};\ntruncate z;\ncommit;")
  expect actions_on_line(script, 2).is_empty() and actions_on_line(script, 3) == [:use("z")]
}

test "a column, a table or an alias may be called begin" {
  statement = each(
    "alter table a add NAME date, modify NAME date, alter NAME set not null, drop NAME cascade",
    "alter table a change NAME x date, change x NAME date, change column x NAME date",
    "alter table a add if not exists NAME date, add x int after NAME",
    "alter table a add constraint NAME check (x > 0), add y int references NAME deferrable",
    "alter table a rename NAME to x",
    "alter table NAME drop x",
    "alter table only NAME drop x",
    "create index NAME on NAME using btree (x)",
    "create table if not exists NAME as select 1",
    "drop table if exists NAME",
    "update NAME set x = 1",
    "update a NAME set x = case NAME when 1 then NAME else NAME end",
    "update a as NAME set x = now() + interval NAME day where y like NAME or 2 * NAME is null",
    "select if(x, 1, 2) NAME from a NAME join b on NAME between 1 and 2 order by NAME desc",
    "select x NAME",
    "insert into a as NAME select * from b",
  )
  script = read_script("{statement.replace("NAME", "begin")};\ntruncate z;")
  expect script.unrecognized.is_empty() and actions_on_line(script, 2) == [:use("z")]
}

test "a SELECT that can't belong to the statement above is listed with it" with scenarios {
  files = [
    ("db/1.sql", "CREATE TABLE u (id int)\nSELECT * FROM u"),
    ("db/2.sql", "CREATE TABLE v (id int)\nSELECT 'done'"),
    ("db/3.sql", "CREATE TABLE w (id int)\nSELECT * FROM u;"),
    ("db/4.sql", "UPDATE w SET id = 1\nSELECT * FROM v"),
  ]
  expect_report(files, """
    By plain numbers: 1.sql, 2.sql, 3.sql, 4.sql
      works

    By strverscmp: 1.sql, 2.sql, 3.sql, 4.sql
      works

    By bytes: 1.sql, 2.sql, 3.sql, 4.sql
      works

    3 unrecognized statements, which no rehearsal includes:
      1.sql:1-2: CREATE TABLE u (id int) SELECT * FROM u
      2.sql:1-2: CREATE TABLE v (id int) SELECT 'done'
      4.sql:1-2: UPDATE w SET id = 1 SELECT * FROM v

    Proposed names, for the order by plain numbers:
      1.sql  ->  001.sql
      2.sql  ->  002.sql
      3.sql  ->  003.sql
      4.sql  ->  004.sql
    Careful: check the unrecognized statements by hand, since they may need another order.

    """)
}

test "neither a transaction nor a column called begin hides what follows it" with scenarios {
  files = [
    (
      "db/1.sql",
      """
        USE shop
        BEGIN TRANSACTION;
        ALTER TABLE events ADD begin date;
        UPDATE events SET begin = NULL WHERE begin < '2000';
        COMMIT;
        """,
    ),
    ("db/2.sql", "CREATE TABLE events (id int);"),
  ]
  expect_report(files, """
    By plain numbers: 1.sql, 2.sql
      fails at 1.sql:3: table events doesn't exist until 2.sql:1

    By strverscmp: 1.sql, 2.sql
      fails at 1.sql:3: table events doesn't exist until 2.sql:1

    By bytes: 1.sql, 2.sql
      fails at 1.sql:3: table events doesn't exist until 2.sql:1

    1 unrecognized statement, which no rehearsal includes:
      1.sql:1-2: USE shop BEGIN TRANSACTION;

    None of the three works. Proposed names, for an order that a search found:
      2.sql  ->  001.sql
      1.sql  ->  002.sql
    Careful: this order suits the tables, but may not be the one that was intended.
    Careful: check the unrecognized statements by hand, since they may need another order.

    """)
}
