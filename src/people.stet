// Accounts and their jobs. Nobody signs up: an admin adds each person.
import json { Json }
import server/http { Anyone, Created, NoLimit, Request, Response, Staff }
import server/members
import server/verbs { Verbs }
import ./state { admin_role, database, Job, Person }

pub fn add_routes(edit router: http.Router<Text>) {
  // These hash a password, so they get a longer time limit.
  router.with(members.slow, group => {
    group.write("POST /login", log_in)
    group.write("POST /people", add)
  })
}

// Adds the admin whom the settings name, unless an earlier run has.
pub fn add_admin() {
  members.add_admin_from_env_with(
    "ADMIN_NAME",
    "ADMIN_PASSWORD",
    database,
    admin_role,
    (draft, admin) => {
      draft.state.people.insert(admin.id, Person { name: admin.name, jobs: [] })
    },
  )
}

// server/members limits the rate of logins itself.
fn log_in(_: Anyone<NoLimit>, request: Request) -> Response {
  members.log_in_by_name(request, database)
}

data NewPerson is Json { name: Text, password: Text, jobs: List<Job> }
data PersonReply is Json { id: Text, name: Text, jobs: List<Job> }

fn without_repeats(jobs: [Job]) -> List<Job> { Job.all.filter(job => jobs.has(job)) }

fn add(admin: Staff<Text>, request: Request, new: NewPerson) -> Response {
  password = members.hash_password(new.password, database)
  database.write(request, admin, (state, tx) => {
    member = members.add_account(edit tx, new.name, password, database)
    jobs = without_repeats(new.jobs)
    state.people.insert(member.id, Person { name: member.name, jobs })
    Created(PersonReply { id: member.id, name: member.name, jobs }).respond()
  })
}
