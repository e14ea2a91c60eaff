// The routes for the merged plan, which operators read and administrators set the limits of.
import server/http { Request, Response, Staff }
import server/verbs { Verbs }
import ./plan { Host, Name }
import ./state { database }

pub fn add_routes(edit router: http.Router<Text>) {
  // allow(mass-assignment): an administrator sets every field of a host.
  router.write("PUT /hosts/:name", put_host)
}

fn put_host(caller: Staff<Text>, request: Request, name: Name, host: Host) -> Response {
  database.write(request, caller, (state, _) => {
    state.hosts.put(name, host)
    http.empty(204)
  })
}
