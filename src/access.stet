// Who may do what. Everyone who is signed in may read the shop's records, and each entry takes a
// job.
import error
import json { Json }
import server/saved_state { Tx }
import ./records { Correction, Line, Stamp }
import ./state { Job, State }

// Returns the stamp for an entry that this change makes, or fails with 403 if the caller doesn't
// hold the job.
pub fn stamp_as(state: State, tx: Tx, job: Job) -> Stamp {
  if state.people.get(tx.user_id) is some(person) and person.jobs.has(job) {
    return Stamp { user_id: tx.user_id, name: person.name, at: tx.now }
  }

  fail error.forbidden("this needs the job of {job}", code: "wrong_job")
}

// The body of a request to correct an entry.
pub data Why is Json { reason: Line }

// Only an inspector corrects an entry, whoever made it.
pub fn correction(state: State, tx: Tx, reason: Line) -> Correction {
  Correction { reason, made: stamp_as(state, tx, :inspector) }
}
