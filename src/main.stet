// A service where operators edit private drafts of one placement plan, and a merge checks every
// answer that a draft relied on. NOTES.md lists what must always hold, and README.md says how each
// rule is checked.

import cores
import settings
import system
import server/auth
import server/config
import server/http
import server/members
import server/private_rows
import server/saved_state
import ./access
import ./accounts { Role }
import ./draft_replies
import ./draft_routes
import ./drafts
import ./plan_routes
import ./privacy
import ./state { database }
import ./undo

// A draft's rows can only be read for their owner, once they've signed in or in a change that's
// made for them. That takes this claim and those in access.stet.
claim never uses private_rows.read_as except [access.viewer_for, access.writer_for]

// The plan changes only by a whole draft's merge, an undo, or an administrator's change.
claim never uses state.State.commit except [state.State.merge, state.State.administer]
claim never uses state.State.merge except [drafts.submit, undo.submit]

// No other route withdraws a step or discards a draft, but for a merge's removing its own.
claim never uses drafts.withdraw except [draft_replies.withdraw]
claim never uses drafts.discard except [draft_replies.discard, drafts.submit]

// An administrator is always left, since only one who stays an administrator takes a role away.
claim never uses members.set_role except [accounts.give_role]
claim never uses members.disable
claim never uses members.remove_account
claim never uses members.delete_account

fn add_routes(edit router: http.Router<Text>) {
  accounts.add_routes(edit router)
  plan_routes.add_routes(edit router)

  // At the quotas, a merge takes over half of the second that a change would get by default.
  router.with(http.Options { cpu: 5s }, group => draft_routes.add_routes(edit group))
  router.health("/healthz", () => true)
}

fn sign_in(request: http.SignInRequest) -> auth.SignIn<Text> {
  members.identify_caller(request, database.members())
}

fn main() {
  system.private_file_modes()  // so that this machine's other users can't read what it saves
  host = settings.host("HOST") else "127.0.0.1"
  port = settings.port("PORT") else 8080
  http_config = http.Config {
    max_body: 65_536,
    logged_params: ["id", "name"],
    staff_role: Role.administrator.rank,
  }

  // Check the settings first, since opening the data may upgrade it, and that can't be undone.
  http_config.validate(host)
  with saved_state.Store = database.open() {
    members.add_admin_from_env("ADMIN_NAME", "ADMIN_PASSWORD", database, Role.administrator.rank)
    cores.each(config.core_count(port), _ => {
      http.serve(
        host,
        port,
        http_config,
        sign_in,
        http.coded_errors,
        add_routes,
        store: database.upkeep(),
      )
    })
  }
}
