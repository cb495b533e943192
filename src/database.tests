import keys
import sql
import server/scenarios
import server/test_db
import ./main
import ./scenes { with_server }

with scenarios
with Keys, keys.KeyChecks = scenes.test_keys()

// The steps of the old builds that tests upgrade from. The last is also from before there were
// recusals off the roll, and before twin topics were refused.
pub const before_invitations = voting
pub const before_standing_lists = before_invitations + invitations
pub const before_extensions = before_standing_lists + standing_lists
pub const before_enrollment = before_extensions + extensions

const schema: Sql = embed "schema.sql"
const schema_text: Str = embed "schema.sql"

// Every column, constraint and index, but for the server library's.
const tables: Sql = """
  with own as (
    select oid, relname from pg_class
    where relnamespace = 'public'::regnamespace and relkind = 'r' and relname !~ '^(st_|acted_once$)')
  select concat_ws(' ', relname, ordinal_position, column_name, udt_name, is_nullable, column_default)
  from information_schema.columns join own on relname = table_name where table_schema = 'public'
  union all select concat_ws(' ', relname, conname, pg_get_constraintdef(pg_constraint.oid))
  from pg_constraint join own on own.oid = conrelid where contype <> 't'
  union all select pg_get_indexdef(indexrelid) from pg_index join own on own.oid = indrelid
  order by 1
  """

test "schema.sql has just the tables that the migrations make" {
  var described = List<List<Text?>>()
  test_db.run(main.main, [], autostart: false, inserts: [schema], () => {
    described = test_db.rows(tables)
  })

  expect not described.is_empty()
  with_server(() => { expect test_db.rows(tables) == described })
}

// A rule from db_rules has several triggers, and the one that ends in _1 is on its own table.
test "schema.sql lists just the rules that are in force, each under its table" {
  var listed = List<Text>(), table_name: Str = ""
  for line in schema_text.lines() {
    if line.strip_prefix("create table ") is some(rest) { table_name = rest.cut(' ').0 }
    if line.strip_prefix("-- rule ") is some(rest) { listed.push("{table_name} {rest.cut(':').0}") }
  }

  with_server(() => {
    in_force = test_db.rows("""
      select tgrelid::regclass || ' ' || regexp_replace(tgname, '^st_rule_|_1$', '', 'g')
      from pg_trigger where not tgisinternal and (tgname !~ '^st_rule_' or tgname ~ '_1$')
      """)
    expect in_force.filter_map(row => copy row[0]).sorted() == listed.sorted()
  })
}

// Otherwise a function looks names up on its caller's path, and in their temporary tables first.
test "no writer can choose which tables a trigger reads" {
  with_server(() => {
    unpinned = test_db.rows("""
      select proname from pg_proc
      where oid in (select tgfoid from pg_trigger where not tgisinternal)
        and not exists (
          select 1 from unnest(proconfig) setting where setting like 'search_path=%, pg_temp')
      """)
    expect unpinned == []
  })
}
