// Raters' accounts. Every rater sees every employer, so nobody can join without the admin.
import json { Json }
import server/account
import server/http { Anyone, NoLimit, Request, Response, SignedIn, Staff }
import server/members { Member }
import server/verbs { Verbs }
import ./paging { Page, Wanted }
import ./state { database }

// Anyone whose role is at least this is an admin. A higher one only lets them remove lower admins.
pub const admin_role = 1
pub const max_admin_role = 100

pub fn add_routes(edit router: http.Router<Text>) {
  router.write("POST /logout", log_out)
  router.read("GET /raters", list_raters)
  router.write("DELETE /raters/:id", remove_rater)

  // These hash a password, so they get a longer time limit.
  router.with(members.slow, group => {
    group.write("POST /login", log_in)
    group.write("POST /password", change_password)
    group.write("POST /raters", add_rater)
  })
}

// server/members limits the rate of logins itself.
fn log_in(_: Anyone<NoLimit>, request: Request) -> Response {
  members.log_in_by_name(request, database)
}

fn log_out(caller: SignedIn<Text>, request: Request) -> Response {
  members.log_out(request, caller, database)
}

data PasswordChange is Json { password: account.Password, new_password: account.Password }

fn change_password(caller: SignedIn<Text>, request: Request, change: PasswordChange) -> Response {
  members.new_password(
    request,
    caller,
    change.password,
    change.new_password,
    database,
    (_, member) => { member.to_response() },
  )
}

data NewRater is Json { name: Text, password: Text }

fn add_rater(admin: Staff<Text>, request: Request, new: NewRater) -> Response {
  hash = members.hash_password(new.password, database)
  database.write(request, admin, (_, tx) => {
    members.add_account(edit tx, new.name, hash, database).to_member().to_response(201)
  })
}

// The same fields as in `Member.to_response`. A Member's own JSON is its saved form.
data RaterReply is Json {
  id: Text,
  name: Text,
  role: Int,
  disabled: Bool,
  invited: Bool,
  guest: Bool,
  unconfirmed: Bool,
}

fn reply(member: Member) -> RaterReply {
  Member { id, name, role, disabled, invited, guest, unconfirmed } = member
  RaterReply { id, name, role, disabled, invited, guest, unconfirmed }
}

fn list_raters(_: Staff<Text>, wanted: Wanted) -> Page<RaterReply> {
  page = database.members().list(wanted.from, wanted.limit)
  Page { items: page.items.map(member => reply(member)), next: page.next }
}

fn remove_rater(admin: Staff<Text>, request: Request, id: Str) -> Response {
  database.write(request, admin, (_, tx) => {
    members.remove_account(edit tx, id, members.as_staff(admin), database)
    http.empty(204)
  })
}
