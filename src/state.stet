// The stored data, and the rules that every change to it has to follow. Rows are kept in memory,
// and each change is synced to disk before its response is sent.
import server/saved_state { Tx }
import server/store

// The sign-in library's role for someone who manages accounts. It allows no work on steel.
pub const admin_role = 1

// A person may hold any number of these, and none of them includes another.
pub type Job = clerk | operator | inspector

pub data Person { name: Text, jobs: List<Job> }

pub type State {
  pub people: store.Table<Text, Person> = store.Table(),  // by account id
}

pub State is store.Tables

pub const database = saved_state.Database<State>.new()

pub State is saved_state.Stored {
  keeps_members = true

  // This runs after every change. If a rule is broken, nothing is saved.
  fn rules(before: State, after: State, edit tx: Tx) {
    State { people } = after  // A new table won't compile until it's listed here.

    by_admin = people.all_changes(before.people, (_, _, _) => tx.role >= admin_role)
    tx.guard_rule("only an admin gives out jobs", by_admin)
  }
}
