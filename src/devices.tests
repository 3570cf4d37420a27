import server/scenarios { anonymous, kill, start }
import ./scenes { administrator, named, with_server }

with scenarios

test "a device is enrolled once, even across a crash" {
  with_server(() => {
    enrolled = administrator().post("/devices", named("tablet"))
    expect enrolled.status() == 201 and enrolled.text_at("token").size >= 32
    kill()
    start([])
    expect administrator().post("/devices", named("tablet")).text_at("error") == "name_taken"
  })
}

test "enrolling needs an administrator and a valid name" {
  with_server(() => {
    expect anonymous().post("/devices", named("tablet")).status() == 401
    expect administrator().post("/devices", named("a/b")).status() == 400
  })
}
