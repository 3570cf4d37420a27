import server/scenarios { anonymous, as_user, kill, start }
import ./scenes { add_device, add_staff, administrator, named, with_server }

with scenarios

test "a device is enrolled once, even across a crash" {
  with_server(() => {
    enrolled = administrator().post("/devices", named("tablet"))
    expect enrolled.status() == 201 and enrolled.text_at("token").size >= 32
    kill()
    start([])
    expect administrator().post("/devices", named("tablet")).text_at("error") == "name_taken"
  })
}

test "enrolling needs an administrator and a valid name" {
  with_server(() => {
    expect anonymous().post("/devices", named("tablet")).status() == 401
    expect add_staff("ann").post("/devices", named("tablet")).status() == 403
    expect add_device("phone").post("/devices", named("tablet")).status() == 403
    expect administrator().post("/devices", named("a/b")).status() == 400
  })
}

test "a new token ends the old one" {
  with_server(() => {
    old_tablet = add_device("tablet")
    new_tablet = as_user("tablet").with_login(administrator().post("/devices/tablet/token", ""))
    expect old_tablet.get("/devices").status() == 401
    expect new_tablet.get("/devices").status() == 403  // It's known, but it isn't staff.
    expect administrator().post("/devices/phone/token", "").status() == 404
  })
}

test "staff list the devices a page at a time" {
  with_server(() => {
    for name in ["c", "a", "b"] { _ = add_device(name) }
    ann = add_staff("ann")
    first = ann.get("/devices?limit=2")
    expect first.json_at("items") == `["a","b"]`
    expect ann.get("/devices?from={first.text_at("next")}").body == `{"items":["c"]}`
  })
}
