import ./helpers { actions_in, read_script }

test "a listed CREATE or DROP of each kind acts on its names, unless they're the project's own" {
  modifiers = each(
    "",
    "or replace",
    "TEMP",
    "temporary",
    "unlogged",
    "materialized",
    "virtual",
    "or replace temporary",
    "temp unlogged or replace",
  )
  kind = "{modifiers} {each("table", "VIEW", "sequence")}"
  (if_missing, if_present) = each(("", ""), ("if not exists", "if exists"))
  tail = each("like b", "/*! x */", "(x text default 'C:\\')")
  create = "create {kind} {if_missing} public.a {tail};"
  drop = "drop {kind} {if_present} s.b, \"a\" {tail};"

  expect actions_in(create) == [:create_if_missing("a", none)]
  expect actions_in(drop) == [:drop_if_present("s.b"), :drop_if_present("a")]
  expect actions_in("create table a (x int); {create}") == [:create("a", List.filled(1, "x"))]
  expect actions_in("rename table c to a; {drop}") == [:rename("c", "a"), :drop_if_present("s.b")]
  expect [create, drop].all(statement => read_script(statement).unrecognized.size == 1)
}

test "any other listed statement creates and drops nothing" {
  statement = each(
    "create global temporary table a (x int)",
    "create or alter view a as select 1",
    "create temp trigger a after insert on b begin select 1; end",
    "create type a as (x int)",
    "create view if not exists",
    "create table #a (x int)",
    "/*!50001 create view a as select 1 */",
    "create procedure p() begin create temporary table a (x int); drop view b; end",
    "drop index a",
    "drop view",
    "alter view a rename to b",
  )
  expect actions_in(statement).is_empty() and read_script(statement).unrecognized.size == 1
}

test "a listed DROP goes as far as its list of names can be read" {
  expect actions_in("drop view a, 'b', c") == [:drop_if_present("a")]
  expect actions_in("drop view a\nselect x, y from b") == [:drop_if_present("a")]
}

test "a rename is listed just when both names end in _id_seq, and it's by ALTER TABLE" {
  (statement, is_listed) = each(
    ("alter table only public.a_id_seq rename to B_ID_SEQ", true),
    ("alter table s.\"A.b_id_seq\" rename as [c_id_seq]", true),
    ("alter table a_id_seq rename to b_seq", false),
    ("alter table a_id_seq.b rename to c_id_seq", false),
    ("alter table \"a_ID_SEQ\" rename to b_id_seq", false),
    ("rename table a_id_seq to b_id_seq", false),
  )
  script = read_script(statement)
  expect script.unrecognized.size == Int(is_listed) and script.steps.size == Int(not is_listed)
}

test "a recognized CREATE TABLE of any such name, in any script, makes those renames a table's" {
  (other, is_listed) = each(
    ("create table c_id_seq (x int)", false),
    ("create table if not exists s.c_id_seq as select 1", false),
    ("create table c_id_seq like d", true),
    ("create sequence a_id_seq", true),
    ("alter table c rename to b_id_seq", true),
    ("alter table b_id_seq rename to a_id_seq", true),
    ("-- +goose Down\ncreate table c_id_seq (x int)", true),
  )
  script = resolve([
    reading.parse("1", "alter table a_id_seq rename to b_id_seq"),
    reading.parse("2", other),
  ])[0]
  expect script.unrecognized.size == Int(is_listed) and script.steps.size == Int(not is_listed)
}

test "an own table that got such a name is followed through each later rename" {
  script = read_script("""
    alter table c_id_seq rename to d_id_seq;
    alter table b_id_seq rename to c_id_seq;
    alter table a_id_seq rename to b_id_seq;
    alter table t rename to a_id_seq;
    alter table d_id_seq owner to app;
    alter table users_id_seq rename to people_id_seq;
    """)
  expect script.steps.map(it => it.line) == [1, 2, 3, 4, 5]
  expect script.unrecognized.map(it => it.line) == [6]
}
