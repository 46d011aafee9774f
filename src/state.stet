// The stored data, and the rules that every change to it has to follow. Rows are kept in memory,
// and each change is synced to disk before its response is sent.
import server/saved_state { Tx }
import server/store
import ./records { Piece, Plate }

// The sign-in library's role for someone who manages accounts. It allows no work on steel.
pub const admin_role = 1

// A person may hold any number of these, and none of them includes another.
pub type Job = clerk | operator | inspector

pub data Person { name: Text, jobs: List<Job> }

pub type State {
  pub people: store.Table<Text, Person> = store.Table(),  // by account id
  pub plates: store.Table<Text, Plate> = store.Table(),
  pub pieces: store.Table<Text, Piece> = store.Table(),
}

pub State is store.Tables

pub const database = saved_state.Database<State>.new()

pub State is saved_state.Stored {
  keeps_members = true

  // This runs after every change. If a rule is broken, nothing is saved.
  fn rules(before: State, after: State, edit tx: Tx) {
    // A new table won't compile until it's listed here. Give it rules.
    State { people, plates, pieces } = after

    // Who may do what.

    by_admin = people.all_changes(before.people, (_, _, _) => tx.role >= admin_role)
    tx.guard_rule("only an admin gives out jobs", by_admin)

    is_clerk = before.has_job(tx.user_id, :clerk)
    plates_by_job = plates.all_changes(before.plates, (_, _, _) => is_clerk)
    kept_plates_by_job = tx.keeps_rule("only a clerk registers a plate", plates_by_job)
    proved require kept_plates_by_job

    // Nothing that was recorded is lost.

    plates_stay = plates.all_old_rows(before.plates, _ => false)
    kept_plates_stay = tx.keeps_rule("a plate is never removed or rewritten", plates_stay)
    proved require kept_plates_stay

    pieces_stay = pieces.all_old_rows(before.pieces, _ => false)
    kept_pieces_stay = tx.keeps_rule("a piece is never removed or rewritten", pieces_stay)
    proved require kept_pieces_stay
  }
}

fn State.has_job(self, user_id: Str, job: Job) -> Bool {
  @people.get(user_id) is some(person) and person.jobs.has(job)
}
