import server/scenarios
import ./scenes { add_staff, administrator, named, with_server }

with scenarios

test "a member of staff has access until they're removed" {
  with_server(() => {
    ann = add_staff("ann")
    expect administrator().post("/staff", named("ann")).status() == 409
    expect administrator().get("/staff").json_at("items") == `["ann"]`
    expect ann.get("/devices").status() == 200

    expect administrator().delete("/staff/ann").status() == 204
    expect ann.get("/devices").status() == 401
    expect administrator().delete("/staff/ann").status() == 404
  })
}

test "only an administrator manages staff" {
  with_server(() => {
    ann = add_staff("ann")
    expect ann.post("/staff", named("bo")).status() == 403
    expect ann.delete("/staff/ann").status() == 403
    expect ann.get("/staff").status() == 403
  })
}
