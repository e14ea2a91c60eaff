// Passwords, and the tokens that they give.
import tasks
import server/scenarios { anonymous, as_user, kill, start }
import ./helpers {
  change_password, log_in, open_draft, operator, set_up_maintenance, sign_up, try_password,
  with_server,
}

test "logging out ends just the token that it's sent with" with scenarios {
  with_server(() => {
    (first, second) = (set_up_maintenance().ann, log_in("ann"))
    expect first.post("/logout", "").status() == 204
    expect first.get("/plan").status() == 401 and second.get("/plan").status() == 200
  })
}

test "a new password ends every earlier token, and keeps the role and drafts" with scenarios {
  with_server(() => {
    tokens = [operator(log_in("root"), "ann"), log_in("ann")]
    draft = open_draft(tokens[0])
    expect change_password(tokens[0], "a wrong guess", "a new secret").status() == 403
    for ann in tokens { expect ann.get(draft.path).status() == 200 }

    changed = change_password(tokens[0], "ann password", "a new secret")
    expect changed.status() == 200 and changed.text_at("token") != ""
    for _ in 0..2 {
      for ann in tokens { expect ann.get(draft.path).status() == 401 }
      expect as_user("ann").with_login(changed).get(draft.path).status() == 200
      expect try_password("/login", "ann", "a new secret").status() == 200
      expect try_password("/login", "ann", "ann password").status() == 401
      kill()
      start([])
    }
  })
}

test "a newcomer may change their password, but not to one that joining refuses" with scenarios {
  with_server(() => {
    ann = sign_up("ann")
    expect change_password(anonymous(), "ann password", "a new secret").status() == 401
    expect ann.post("/password", `{"new_password":"a new secret"}`).status() == 400
    for weak in ["", "short", "password", "x".repeat(4_097)] {
      expect try_password("/join", "bob", weak).status() == 400
      expect change_password(ann, "ann password", weak).status() == 400
    }

    expect change_password(ann, "ann password", "a new secret").status() == 200
  })
}

test "a retry of joining or of changing a password doesn't get the first reply" with scenarios {
  with_server(() => {
    bob = set_up_maintenance().bob.with_header("idempotency-key", "k1")
    dee = anonymous().with_header("idempotency-key", "k1")
    joining = `{"name":"dee","password":"dee password"}`
    expect dee.post("/join", joining).status() == 200
    again = dee.post("/join", joining)
    expect again.status() == 409 and again.text_at("error") == "taken"

    expect change_password(bob, "bob password", "a new secret").status() == 200
    expect change_password(bob, "bob password", "a new secret").status() == 401
  })
}

test "a thief who logs in as the password changes is left with no token" with scenarios {
  with_server(() => {
    ann = operator(log_in("root"), "ann")
    replies = simulate(only: [], () => tasks.map_index(2, i => match i {
      0 => change_password(ann, "ann password", "a new secret")
      else => try_password("/login", "ann", "ann password")
    }))

    expect as_user("ann").with_login(replies[0]).get("/plan").status() == 200
    expect replies[1].status() == 401
      or as_user("thief").with_login(replies[1]).get("/plan").status() == 401
  })
}

test "of two changes to one password at once, one is made" with scenarios {
  with_server(() => {
    tokens = [sign_up("ann"), log_in("ann")]
    statuses = simulate(only: [], () => tasks.map_index(2, i => {
      change_password(tokens[i], "ann password", "new secret {i}").status()
    }))

    expect statuses.count(status => status == 200) == 1
    for i, status in statuses {
      expect (try_password("/login", "ann", "new secret {i}").status() == 200) == (status == 200)
    }
  })
}
