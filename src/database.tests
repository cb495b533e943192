import keys
import server/scenarios
import server/test_db
import ./scenes { with_server }

with scenarios
with Keys, keys.KeyChecks = scenes.test_keys()

// Otherwise a function looks names up on its caller's path, and in their temporary tables first.
test "no writer can choose which tables a trigger reads" {
  with_server(() => {
    unpinned = test_db.rows("""
      select proname from pg_proc
      where oid in (select tgfoid from pg_trigger where not tgisinternal)
        and not exists (
          select 1 from unnest(proconfig) setting where setting like 'search_path=%, pg_temp')
      """)
    expect unpinned == []
  })
}
