// Roles, the list of members, and getting back in after a theft.
import random
import tasks
import server/scenarios { Reply, TestClient, anonymous, as_user, start }
import /src/accounts { Role }
import ./helpers {
  Team, listed_members, log_in, move, open_draft, put_host, set_role, set_up_maintenance, sign_up,
  try_password, with_server,
}

// Root and Bob, who are both administrators, demote each other at the same moment.
fn demote_each_other(admins: [TestClient]) -> List<Reply> {
  tasks.map_index(2, i => set_role(admins[i], ["bob", "root"][i], "operator"))
}

fn two_administrators() -> List<TestClient> {
  (root, bob) = (log_in("root"), sign_up("bob"))
  expect set_role(root, "bob", "administrator").status() == 204
  [root, bob]
}

fn join_as(name: Str) -> Reply { try_password("/join", name, "a long secret") }

// A path, a log or JSON has to escape some of these, and others have a second case or spelling.
const awkward_pieces: List<Text> = [
  "x",
  "X",
  "ж",
  "İ",
  "ß",
  "e\u{301}",
  "名",
  "🙂",
  "@y.com",
  ".",
  " ",
  "%2F",
  "?",
  "#",
  "+",
  "\"",
  "\\",
  "/",
]

test "a member sees the plan only while an administrator lets them" with scenarios {
  with_server(() => {
    (root, ann) = (log_in("root"), sign_up("ann"))
    expect ann.get("/plan").status() == 403
    expect set_role(ann, "ann", "operator").status() == 403

    expect set_role(root, "ann", "operator").status() == 204
    expect ann.get("/plan").status() == 200
    expect set_role(ann, "ann", "administrator").status() == 403

    expect set_role(root, "ann", "newcomer").status() == 204
    expect ann.get("/plan").status() == 403
    expect set_role(root, "root", "newcomer").status() == 403
    expect set_role(root, "nobody", "operator").status() == 404
  })
}

test "a member whose name is an email address can be made an operator" with scenarios {
  with_server(() => {
    ann = sign_up("ann@example.com")
    expect set_role(log_in("root"), "ann@example.com", "operator").status() == 204
    expect ann.get("/plan").status() == 200
  })
}

test "an operator who loses their role and gets it back keeps their drafts and their place"
    with scenarios {
  with_server(() => {
    Team { root, ann, .. } = set_up_maintenance()
    draft = open_draft(ann)
    _ = draft.change([move("web", "h4")])

    _ = set_role(root, "ann", "newcomer")
    expect draft.show().status() == 403 and draft.merge().status() == 403
    expect listed_members(root).map(member => member.0) == ["root", "bob"]

    _ = set_role(root, "ann", "operator")
    expect listed_members(root).map(member => member.0) == ["root", "ann", "bob"]
    expect draft.merge().int_at("version") == 7
  })
}

test "an administrator sets any role but their own" with scenarios {
  with_server(() => {
    (root, bob) = (log_in("root"), sign_up("bob"))
    expect set_role(root, "bob", "administrator").status() == 204
    for (name, role) in [("bob", "operator"), ("BOB", "operator"), ("bob", "administrator")] {
      expect set_role(bob, name, role).status() == 403
    }

    expect set_role(bob, "root", "operator").status() == 204
    expect put_host(root, "h3", "a", 8).status() == 403
    expect set_role(root, "bob", "operator").status() == 403
    expect root.post("/drafts", "").status() == 201

    expect set_role(bob, "root", "administrator").status() == 204
    expect put_host(root, "h3", "a", 8).status() == 200
  })
}

test "of two administrators who demote each other at once, one does" with scenarios {
  with_server(() => {
    admins = two_administrators()
    statuses = simulate(only: [], () => demote_each_other(admins)).map(reply => reply.status())
    expect statuses.sorted() == [204, 403]
    for i, admin in admins {
      expect put_host(admin, "h1", "a", 8).status() == if statuses[i] == 204 { 200 } else { 403 }
    }
  })
}

test "whatever fails as they demote each other, an administrator is left" with scenarios {
  with_server(() => {
    admins = two_administrators()
    replies = simulate(() => demote_each_other(admins))
    are_left = admins.map(admin => put_host(admin, "h1", "a", 8).status() == 200)
    expect are_left.has(true)
    for i, reply in replies { expect reply.end is not :status(204) or not are_left[1 - i] }
  })
}

test "the owner gets back in by starting the server with a new name" with scenarios {
  with_server(() => {
    (root, thief) = (log_in("root"), sign_up("thief"))
    _ = set_role(root, "thief", "administrator")
    _ = set_role(thief, "root", "newcomer")

    // A name that's taken gets neither the role nor the password.
    start(["ADMIN_NAME=root", "ADMIN_PASSWORD=a new secret"])
    expect root.get("/plan").status() == 403
    expect try_password("/login", "root", "a new secret").status() == 401

    start(["ADMIN_NAME=rescue", "ADMIN_PASSWORD=rescue password"])
    expect set_role(log_in("rescue"), "thief", "newcomer").status() == 204
    expect thief.get("/plan").status() == 403
  })
}

test "after a theft, the owner finds everyone who has access, and takes it away" with scenarios {
  with_server(() => {
    Team { root, ann, .. } = set_up_maintenance()
    appointed: List<(Text, Text)> = [
      ("александра.иванова", "administrator"),
      ("x".repeat(64), "administrator"),
      ("x@y.com", "operator"),
    ]
    for (name, role) in appointed {
      _ = join_as(name)
      expect set_role(root, name.percent_encode(), role).status() == 204
    }

    for client in [ann, sign_up("dee")] { expect client.get("/members").status() == 403 }
    expect anonymous().get("/members").status() == 401

    start(["ADMIN_NAME=rescue", "ADMIN_PASSWORD=rescue password"])
    rescue = log_in("rescue")
    listed = listed_members(rescue)
    expect listed
      == [("root", "administrator"), ("ann", "operator"), ("bob", "operator")]
        + appointed
        + [("rescue", "administrator")]

    for (name, _) in listed[..6] {
      expect set_role(rescue, name.percent_encode(), "newcomer").status() == 204
    }

    expect rescue.get("/members").body == `{"members":[{"name":"rescue","role":"administrator"}]}`
  })
}

test "whatever their names, those with access are listed, and can be shut out by that name" (
  seed: u64,
) with scenarios {
  with_server(() => {
    var rng = random.new(seed), with_access: List<(Text, Text)> = [], clients = List<TestClient>()
    root = log_in("root")
    for i in 0..6 {
      pieces =
        List.filled_by(1 + rng.below(32), _ => awkward_pieces[rng.below(awkward_pieces.size)])
      joined = join_as(pieces.join("").first_bytes(64))
      if joined.status() != 200 { continue }

      (name, role) = (joined.text_at("name"), Role.all[rng.below(3)])
      expect set_role(root, name.percent_encode(), role.name).status() == 204
      if role != :newcomer { with_access.push((name, role.name)) }
      clients.push(as_user("member{i}").with_login(joined))
    }

    listed = listed_members(root)
    expect listed == [("root", "administrator")] + with_access
    for (name, _) in listed[1..] { _ = set_role(root, name.percent_encode(), "newcomer") }
    for client in clients { expect client.get("/plan").status() == 403 }
  })
}
