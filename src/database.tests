import keys
import server/scenarios
import server/test_db
import ./scenes { with_server }

with scenarios
with Keys, keys.KeyChecks = scenes.test_keys()

// The steps of the old builds that tests upgrade from. The last is also from before there were
// recusals off the roll, and before twin topics were refused.
pub const before_invitations = voting
pub const before_standing_lists = before_invitations + invitations
pub const before_extensions = before_standing_lists + standing_lists
pub const before_enrollment = before_extensions + extensions

// Otherwise a function looks names up on its caller's path, and in their temporary tables first.
test "no writer can choose which tables a trigger reads" {
  with_server(() => {
    unpinned = test_db.rows("""
      select proname from pg_proc
      where oid in (select tgfoid from pg_trigger where not tgisinternal)
        and not exists (
          select 1 from unnest(proconfig) setting where setting like 'search_path=%, pg_temp')
      """)
    expect unpinned == []
  })
}
