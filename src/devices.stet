// Enrolling devices.
import codec
import error
import json { Json }
import server/auth
import server/http { Created, Reply, Request, Response }
import server/verbs { Verbs }
import ./access { Administrator }
import ./names { Name }
import ./state { database, Device }

pub fn add_routes(edit router: http.Router<Text>) { router.write("POST /devices", enroll) }

data Named is Json { name: Name }

fn enroll(administrator: Administrator, request: Request, new: Named) -> Response {
  database.write(request, administrator.caller, (state, _) => {
    if state.devices.has(new.name) {
      fail error.conflict("A device already has that name.", code: "name_taken")
    }

    token = auth.new_token()
    state.devices.insert(new.name, Device { token_hash: codec.hex(token.hash) })
    Created(new).respond().with_token("token", token)
  })
}
