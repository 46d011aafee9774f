// Accounts and their jobs. Nobody signs up: an admin adds each person.
import error
import json { Json }
import server/account
import server/http { Anyone, Created, NoLimit, Request, Response, SignedIn, Staff }
import server/members
import server/verbs { Verbs }
import ./queries
import ./state { admin_role, database, Job, Person }

pub fn add_routes(edit router: http.Router<Text>) {
  router.write("POST /logout", log_out)
  router.read("GET /people", list)
  router.write("PUT /people/:id/jobs", set_jobs)
  router.write("POST /people/:id/disable", disable)
  router.write("POST /people/:id/enable", enable)

  // These hash a password, so they get a longer time limit.
  router.with(members.slow, group => {
    group.write("POST /login", log_in)
    group.write("POST /people", add)
    group.write("PUT /people/:id/password", reset_password)
    group.write("PUT /me/password", change_password)
  })
}

// Adds the admin whom the settings name, unless an earlier run has. An admin manages only those
// with a lower role, so each new one outranks the rest, and can shut out one who has left.
pub fn add_admin() {
  var role = admin_role
  for member in database.members().list().items { role = max(role, member.role + 1) }

  members.add_admin_from_env_with(
    "ADMIN_NAME",
    "ADMIN_PASSWORD",
    database,
    role,
    (draft, admin) => {
      draft.state.people.insert(admin.id, Person { name: admin.name, jobs: [] })
    },
  )
}

// server/members limits the rate of logins itself.
fn log_in(_: Anyone<NoLimit>, request: Request) -> Response {
  members.log_in_by_name(request, database)
}

fn log_out(caller: SignedIn<Text>, request: Request) -> Response {
  members.log_out(request, caller, database)
}

data PasswordChange is Json { old_password: account.Password, password: account.Password }

// This ends the caller's sessions, and the reply has a new token.
fn change_password(caller: SignedIn<Text>, request: Request, change: PasswordChange) -> Response {
  members.new_password(
    request,
    caller,
    change.old_password,
    change.password,
    database,
    (_, member) => { http.json_of(200, member) },
  )
}

data NewPerson is Json { name: Text, password: Text, jobs: List<Job> }
data PersonReply is Json { id: Text, name: Text, jobs: List<Job>, disabled: Bool = false }

fn without_repeats(jobs: [Job]) -> List<Job> { Job.all.filter(job => jobs.has(job)) }

fn add(admin: Staff<Text>, request: Request, new: NewPerson) -> Response {
  password = members.hash_password(new.password, database)
  database.write(request, admin, (state, tx) => {
    member = members.add_account(edit tx, new.name, password, database)
    jobs = without_repeats(new.jobs)
    state.people.insert(member.id, Person { name: member.name, jobs })
    Created(PersonReply { id: member.id, name: member.name, jobs }).respond()
  })
}

data PeopleReply is Json { people: List<PersonReply> }

fn list(_: Staff<Text>, request: Request) -> PeopleReply {
  queries.check_names(request, [])
  people = database.state().people.all().to_list()
  accounts = database.members()
  PeopleReply {
    people: people.map(((id, person)) => {
      member = accounts.get(id) else panic("accounts are never removed")
      PersonReply { id, name: person.name, jobs: person.jobs, disabled: member.disabled }
    }),
  }
}

data Jobs is Json { jobs: List<Job> }

fn set_jobs(admin: Staff<Text>, request: Request, id: Str, given: Jobs) -> Response {
  database.write(request, admin, (state, _) => {
    if not state.people.update(id, person => { person.jobs = without_repeats(given.jobs) }) {
      fail error.not_found()
    }

    http.empty(204)
  })
}

// Someone who leaves is disabled and not removed, so that nobody else can take the name that's on
// their entries.
fn disable(admin: Staff<Text>, request: Request, id: Str) -> Response {
  database.write(request, admin, (_, tx) => {
    members.disable(edit tx, id, members.as_staff(admin), database)
    http.empty(204)
  })
}

fn enable(admin: Staff<Text>, request: Request, id: Str) -> Response {
  database.write(request, admin, (_, tx) => {
    members.enable(edit tx, id, members.as_staff(admin), database)
    http.empty(204)
  })
}

data NewPassword is Json { password: Text }

fn reset_password(admin: Staff<Text>, request: Request, id: Str, new: NewPassword) -> Response {
  password = members.hash_password(new.password, database)
  database.write(request, admin, (_, tx) => {
    members.set_password(edit tx, id, password, members.as_staff(admin), database)
    http.empty(204)
  })
}
