// Adding and removing support staff.
import codec
import error
import server/auth
import server/http { Created, Reply, Request, Response }
import server/verbs { Verbs }
import ./access { Administrator }
import ./names { Name, Named }
import ./paging { Listing, Wanted }
import ./state { database, StaffMember }

pub fn add_routes(edit router: http.Router<Text>) {
  router.read("GET /staff", list)
  router.write("POST /staff", add)
  router.write("DELETE /staff/:name", remove)
}

fn list(_: Administrator, request: Request, wanted: Wanted) -> Listing<Text> {
  database.read(request, state => wanted.page_of(state.staff.all(), (name, _) => copy name))
}

fn add(administrator: Administrator, request: Request, new: Named) -> Response {
  database.write(request, administrator.caller, (state, _) => {
    if state.staff.has(new.name) {
      fail error.conflict("A member of staff already has that name.", code: "name_taken")
    }

    token = auth.new_token()
    state.staff.insert(new.name, StaffMember { token_hash: codec.hex(token.hash) })
    Created(new).respond().with_token("token", token)
  })
}

fn remove(administrator: Administrator, request: Request, name: Name) -> Response {
  database.write(request, administrator.caller, (state, tx) => {
    if not state.staff.has(name) { fail error.not_found() }
    state.staff.remove(name)

    // Whoever is given this name next mustn't be sent the replies that were stored for it.
    tx.withhold_stored_responses(access.staff_id(name))
    http.empty(204)
  })
}
