// Counts each motion once it has closed, whether at its deadline or early, and saves the result.
import cores
import error
import sql { Row }
import tasks
import server/db { Tx }
import server/jobs
import server/jobs_sql
import ./access
import ./motions { Motion }
import ./roll { Seat }
import ./tally { Fate, Percent, Totals }

pub fn run() {
  jobs_sql.run_due(
    "count motions",
    () => access.motions_for_count().where("stage <> 'counted'"),
    "closes_at",
    once_per: "id",
    seal,
    job => count_aside(job.value),
    save,
    jobs.Options { max_concurrent: 2, try_timeout: 10m, limits: tasks.Limits { cpu: :total(5m) } },
  )
}

data Sealed { motion_id: Int, quorum: Percent, seats: List<Seat> }

// The roll is read in the transaction that marks the motion as closed. So a ballot that's on its
// way at the deadline is either in this roll, or is refused. A count that was cut short starts
// again.
fn seal(edit tx: Tx, motion: Motion, _was_cut_short: Bool) -> Sealed? {
  tx.execute("""
    update {access.motions_for_count()} set stage = 'closed'
    where id = {motion.id} and stage = 'open'
    """)
  motion_id = motion.id.value
  Sealed { motion_id, quorum: motion.quorum_percent, seats: access.whole_roll(edit tx, motion_id) }
}

data ResultRow is Row { motion_id: Int, totals: Totals }
data VoteRow is Row { motion_id: Int, member_id: Int, fate: Fate, cast_by: Int? }
data Outcome { result: ResultRow, votes: List<VoteRow> }

// A large roll with long loops can take seconds, so this doesn't hold up the core's requests.
fn count_aside(sealed: Sealed) -> Outcome {
  cores.compute(() => outcome_of(sealed)) else fail error.unavailable("the count was interrupted")
}

fn outcome_of(sealed: Sealed) -> Outcome {
  (motion_id, seats) = (sealed.motion_id, sealed.seats)
  counted = tally.count(roll.voters_of(seats), sealed.quorum)
  votes = List.filled_by(seats.size, at => VoteRow {
    motion_id,
    member_id: seats[at].member_id,
    fate: counted.destinations[at].fate,
    cast_by: counted.destinations[at].cast_by.map(caster => seats[caster].member_id),
  })

  Outcome { result: ResultRow { motion_id, totals: counted.totals }, votes }
}

fn save(edit tx: Tx, _motion: Motion?, outcome: Outcome) {
  tx.insert(access.results_for_count(), outcome.result)
  _ = tx.insert_all(access.votes_for_count(), outcome.votes)
  tx.must_change("""
    update {access.motions_for_count()} set stage = 'counted' where id = {outcome.result.motion_id}
    """)
}
