// Signing up, logging in, passwords and roles.
import error
import json { Json }
import server/account
import server/http { Anyone, NoLimit, Request, Response, SignedIn, Staff }
import server/members
import server/saved_state { Tx }
import server/verbs { Verbs }
import ./state { database }

// A role includes those of a lower rank. Whoever joins is a newcomer, and may do nothing yet.
pub table Role  | rank: Int {
  newcomer      | 0
  operator      | 1
  administrator | 2
}

// A caller who is an operator or an administrator. The 1 is `Role.operator.rank`.
pub type Operator = verbs.HasRole<Text, 1>

pub fn add_routes(edit router: http.Router<Text>) {
  router.read("GET /members", list_members)
  router.write("PUT /members/:name/role", set_role)
  router.write("POST /logout", log_out)

  // These hash a password, so they get a longer time limit.
  router.with(members.slow, group => {
    group.write("POST /join", join)
    group.write("POST /login", log_in)
    group.write("POST /password", change_password)
  })
}

// server/members limits the rate of these two itself.
fn join(_: Anyone<NoLimit>, request: Request) -> Response {
  members.sign_up_by_name(request, database)
}

fn log_in(_: Anyone<NoLimit>, request: Request) -> Response {
  members.log_in_by_name(request, database)
}

fn log_out(caller: SignedIn<Text>, request: Request) -> Response {
  members.log_out(request, caller, database)
}

// The library ends all of the caller's sessions, and adds a new one's token to the reply.
fn change_password(caller: SignedIn<Text>, request: Request) -> Response {
  old_password = account.password_in(request, "old_password")
  new_password = account.password_in(request, "new_password")
  members.new_password(request, caller, old_password, new_password, database, (_, member) => {
    member.to_response()
  })
}

data MemberReply is Json { name: Text, role: Role }
data MembersReply is Json { members: List<MemberReply> }

// Lists everyone who has access, in the order that they joined.
fn list_members(_: Staff<Text>, request: Request) -> MembersReply {
  everyone = database.members()

  // Anyone may join, so there can be many newcomers to pass over.
  request.compute(() => {
    with_access = everyone.list().items.filter(member => member.role >= Role.operator.rank)
    MembersReply {
      members: with_access.map(member => MemberReply {
        name: member.name,
        role: if member.role >= Role.administrator.rank { :administrator } else { :operator },
      }),
    }
  })
}

data NewRole is Json { role: Role }

fn set_role(caller: Staff<Text>, request: Request, name: Str, new: NewRole) -> Response {
  database.write(request, caller, (_, tx) => {
    // Someone may have demoted the caller since `Staff` let them in.
    if not is_by_administrator(tx) { fail error.forbidden() }

    // `by_name` skips an email address until it's confirmed, and this service confirms no name.
    member = error.found(tx.members.any_by_name(name))
    if member.id == tx.user_id {
      fail error.forbidden("An administrator can't set their own role.", code: "outranked")
    }

    give_role(edit tx, member.id, new.role)
    http.empty(204)
  })
}

// The caller is an administrator as the change is made, and keeps that role, so one is always left.
fn give_role(edit tx: Tx, id: Str, role: Role) {
  proved require is_by_administrator(tx), id != tx.user_id

  // `as_staff` wouldn't cover another administrator.
  members.set_role(edit tx, id, role.rank, members.allowed_by_app(), database)
}

// Whether whoever is making a change is an administrator, at this point in it.
pub fn is_by_administrator(tx: Tx) -> Bool {
  tx.members.get(tx.user_id) is some(member) and member.role >= Role.administrator.rank
}

// Returns the name of the member who is making a change.
pub fn author(tx: Tx) -> Text {
  member = tx.members.get(tx.user_id) else panic("no route removes a member")
  member.name
}
