// The routes for the merged plan, which operators read and administrators set the limits of.
import json { Json }
import server/http { Request, Response, Staff }
import server/verbs { Verbs }
import ./accounts { Operator }
import ./plan { Host, Name }
import ./state { database }

pub fn add_routes(edit router: http.Router<Text>) {
  router.read("GET /plan", show_plan)

  // allow(mass-assignment): an administrator sets every field of a host.
  router.write("PUT /hosts/:name", put_host)
}

data PlanReply is Json { hosts: Map<Text, Host> }

fn show_plan(_: Operator, request: Request) -> PlanReply {
  database.read(request, state => PlanReply { hosts: state.hosts.all().to_map() })
}

fn put_host(caller: Staff<Text>, request: Request, name: Name, host: Host) -> Response {
  database.write(request, caller, (state, _) => {
    state.hosts.put(name, host)
    http.empty(204)
  })
}
