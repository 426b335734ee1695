// Signing up, logging in and appointing staff. Everyone joins as a customer. An account can't be
// deleted, since its charges have to stay on record.
import error
import json { Json }
import server/account { Password }
import server/http { Anyone, NoLimit, Request, Response, SignedIn }
import server/members
import server/saved_state { Draft }
import server/verbs { Verbs }
import ./access { Manager, Role }
import ./paging { Page, Wanted }
import ./shipment { BookingLimit, starting_booking_limit }
import ./state { database, State }

pub fn add_routes(edit router: http.Router<Text>) {
  router.write("POST /logout", log_out)
  router.read("GET /members", list)
  router.write("PUT /members/:id/role", set_role)
  router.write("PUT /members/:id/booking_limit", set_booking_limit)

  // These hash a password, so they get a longer time limit.
  router.with(members.slow, group => {
    group.write("POST /join", join)
    group.write("POST /login", log_in)
    group.write("POST /password", change_password)
  })
}

// server/members limits how often these two are called.
fn join(_: Anyone<NoLimit>, request: Request) -> Response {
  login = members.login_in(request, "name")
  members.sign_up_and_log_in(request, login, database, (Draft { state, .. }, member) => {
    state.booking_limits.insert(member.id, starting_booking_limit)
    member.to_member().to_response()
  })
}

fn log_in(_: Anyone<NoLimit>, request: Request) -> Response {
  members.log_in_by_name(request, database)
}

fn log_out(caller: SignedIn<Text>, request: Request) -> Response {
  members.log_out(request, caller, database)
}

data PasswordChange is Json { old_password: Password, new_password: Password }

// This ends the caller's sessions, and the reply has the token of a new one.
fn change_password(caller: SignedIn<Text>, request: Request, change: PasswordChange) -> Response {
  PasswordChange { old_password, new_password } = change
  members.new_password(request, caller, old_password, new_password, database, (_, member) => {
    member.to_response()
  })
}

data MemberView is Json { id: Text, name: Text, role: Role, booking_limit: BookingLimit }

fn view(state: State, member: members.Member) -> MemberView {
  MemberView {
    id: member.id,
    name: member.name,
    role: access.role_ranked(member.role),
    booking_limit: state.booking_limit(member.id),
  }
}

fn list(_: Manager, wanted: Wanted) -> Page<MemberView> {
  page = database.members().list(wanted.from, wanted.limit)
  state = database.state()  // This is read second, so it has the limit of anyone who just joined.
  Page { items: page.items.map(member => view(state, member)), next: page.next }
}

data NewRole is Json { role: Role }

// The library lets staff change only those below them, and give no role above their own.
fn set_role(caller: Manager, request: Request, id: Str, new: NewRole) -> Response {
  database.write(request, caller, (state, tx) => {
    members.set_role(edit tx, id, new.role.rank, members.as_staff(caller), database)
    http.json_of(200, view(state, error.found(tx.members.get(id))))
  })
}

data NewLimit is Json { booking_limit: BookingLimit }

// Unlike a role, this can be set for anyone, whatever their rank.
fn set_booking_limit(caller: Manager, request: Request, id: Str, new: NewLimit) -> Response {
  database.write(request, caller, (state, tx) => {
    member = error.found(tx.members.get(id))
    state.booking_limits.put(member.id, new.booking_limit)
    http.json_of(200, view(state, member))
  })
}
