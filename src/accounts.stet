// Accounts. Nobody signs up by themselves, since whoever took a classmate's name would be shown
// that classmate's progress. The instructor adds each person.
import error
import json { Json }
import server/account
import server/http { Anyone, Created, NoLimit, Reply, Request, Response, SignedIn }
import server/members
import server/verbs { Verbs }
import ./access { Staff }
import ./lapses
import ./roles { Role }
import ./state { database }

pub fn add_routes(edit router: http.Router<Text>) {
  router.write("POST /logout", log_out)
  router.read("GET /people", list_people)
  router.write("DELETE /people/:name", remove_person)

  // These hash a password, so they get a longer time limit.
  router.with(members.slow, group => {
    group.write("POST /login", log_in)
    group.write("POST /password", change_password)
    group.write("POST /people", add_person)
    group.write("PUT /people/:name/password", reset_password)
  })
}

// server/members limits the rate of logins itself.
fn log_in(_: Anyone<NoLimit>, request: Request) -> Response {
  members.log_in_by_name(request, database)
}

fn log_out(caller: SignedIn<Text>, request: Request) -> Response {
  members.log_out(request, caller, database)
}

data PersonView is Json { name: Text, role: Role }
data PeopleView is Json { people: List<PersonView> }

fn view(member: members.Member) -> PersonView {
  PersonView { name: member.name, role: Role.of_rank(member.role) }
}

fn list_people(_: Staff) -> PeopleView {
  PeopleView { people: database.members().list().items.map(member => view(member)) }
}

data PasswordChange is Json { password: account.Password, new_password: account.Password }

fn change_password(caller: SignedIn<Text>, request: Request, change: PasswordChange) -> Response {
  members.new_password(
    request,
    caller,
    change.password,
    change.new_password,
    database,
    (_, member) => { http.json_of(200, view(member)) },
  )
}

// An instructor comes from the server's settings, so a stolen session can't add one.
type NewRole = student | assistant
data NewPerson is Json { name: Text, password: Text, role: NewRole = :student }

fn add_person(staff: Staff, request: Request, new: NewPerson) -> Response {
  permission = access.over_accounts(staff)
  role: Role = match new.role {
    :student => :student
    :assistant => :assistant
  }

  password = members.hash_password(new.password, database)
  database.write(request, staff, (_, tx) => {
    member = members.add_account(edit tx, new.name, password, database)

    // The instructor vouches for a name that's an email address, or `by_name` wouldn't find it.
    if member.unconfirmed {
      members.confirm_address(edit tx, member.id, member.name, permission, database)
    }

    members.set_role(edit tx, member.id, role.rank, permission, database)
    Created(PersonView { name: member.name, role }).respond()
  })
}

data NewPassword is Json { password: Text }

fn reset_password(staff: Staff, request: Request, name: Str, new: NewPassword) -> Response {
  permission = access.over_accounts(staff)
  password = members.hash_password(new.password, database)
  database.write(request, staff, (_, tx) => {
    member = error.found(tx.members.by_name(name))
    members.set_password(edit tx, member.id, password, permission, database)
    http.empty(204)
  })
}

fn remove_person(staff: Staff, request: Request, name: Str) -> Response {
  permission = access.over_accounts(staff)
  database.write(request, staff, (state, tx) => {
    member = error.found(tx.members.by_name(name))
    members.remove_account(edit tx, member.id, permission, database)
    state.remove_student(member.id)
    lapses.for_removed_helper(edit state, access.staff_viewer(staff), member.id, tx.now)
    http.empty(204)
  })
}
