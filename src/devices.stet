// Enrolling devices, and giving them tokens.
import codec
import error
import server/auth
import server/http { Created, Reply, Request, Response }
import server/verbs { Verbs }
import ./access { Administrator, Sender }
import ./names { Name, Named }
import ./paging { Listing, Wanted }
import ./state { database, Device }

pub fn add_routes(edit router: http.Router<Text>) {
  router.read("GET /devices", list)
  router.write("POST /devices", enroll)
  router.write("POST /devices/:name/token", replace_token)
}

fn list(_: Sender, request: Request, wanted: Wanted) -> Listing<Text> {
  database.read(request, state => wanted.page_of(state.devices.all(), (name, _) => copy name))
}

fn enroll(administrator: Administrator, request: Request, new: Named) -> Response {
  database.write(request, administrator.caller, (state, _) => {
    if state.devices.has(new.name) {
      fail error.conflict("A device already has that name.", code: "name_taken")
    }

    token = auth.new_token()
    state.devices.insert(new.name, Device { token_hash: codec.hex(token.hash) })
    Created(new).respond().with_token("token", token)
  })
}

// For a token that has leaked, or that a factory reset has wiped. The backlog stays as it is.
fn replace_token(administrator: Administrator, request: Request, name: Name) -> Response {
  database.write(request, administrator.caller, (state, _) => {
    token = auth.new_token()
    is_enrolled =
      state.devices.update(name, device => { device.token_hash = codec.hex(token.hash) })
    if not is_enrolled { fail error.not_found() }
    http.json_of(200, Named { name }).with_token("token", token)
  })
}
