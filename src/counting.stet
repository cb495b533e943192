// Counts each motion once it has closed, whether at its deadline or early, and saves the result.
import cores
import error
import sql
import tasks
import server/db { Tx }
import server/jobs
import server/jobs_sql
import ./access { Motion }
import ./outcomes { Outcome, ResultRow, Sealed, VoteRow }

pub fn run() {
  jobs_sql.run_due(
    "count motions",
    () => access.motions_for_count().where("stage <> 'counted'"),
    "closes_at",
    once_per: "id",
    seal,
    job => count_aside(job.value),
    save,
    jobs.Options { max_concurrent: 2, try_timeout: 10m, limits: tasks.Limits { cpu: :total(5m) } },
  )
}

// The roll is read in the transaction that marks the motion as closed. So a ballot that's on its
// way at the deadline is either in this roll, or is refused. A count that was cut short starts
// again.
fn seal(edit tx: Tx, motion: Motion, _was_cut_short: Bool) -> Sealed? {
  claim if succeeds {
    result is some(sealed)
      and sealed.motion_id == motion.id.value
      and sealed.quorum == motion.quorum_percent
      and any access.whole_roll(_, id) returned seats {
        id == motion.id.value and sealed.seats == seats
      }
  }

  tx.execute("""
    update {access.motions_for_count()} set stage = 'closed'
    where id = {motion.id} and stage = 'open'
    """)
  motion_id = motion.id.value
  Sealed { motion_id, quorum: motion.quorum_percent, seats: access.whole_roll(edit tx, motion_id) }
}

// A large roll with long loops can take seconds, so this doesn't hold up the core's requests.
fn count_aside(sealed: Sealed) -> Outcome {
  claim if succeeds { result == outcomes.outcome_of(sealed) }

  cores.compute(() => outcomes.outcome_of(sealed))
    else fail error.unavailable("the count was interrupted")
}

fn save(edit tx: Tx, _motion: Motion?, outcome: Outcome) {
  claim before Tx.insert<access.Results, sql.Everyone, ResultRow>(_, _, row) {
    row == outcome.result
  }

  claim before Tx.insert_all<access.Votes, sql.Everyone, VoteRow>(_, _, items, _) {
    items == outcome.votes
  }

  claim if succeeds { Tx.insert called and Tx.insert_all returned _ }

  tx.insert(access.results_for_count(), outcome.result)
  _ = tx.insert_all(access.votes_for_count(), outcome.votes)
  tx.must_change("""
    update {access.motions_for_count()} set stage = 'counted' where id = {outcome.result.motion_id}
    """)
}
