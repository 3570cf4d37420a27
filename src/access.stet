// Who is calling. A handler's first parameter is one of the callers here.
import codec
import error
import server/auth
import server/config
import server/http
import server/verbs
import ./state { database }

const device_role = 0
const staff_role = 1
const administrator_role = 2

pub type Administrator = verbs.HasRole<Text, administrator_role>

// A member of the support staff, or an administrator.
pub type Sender = verbs.HasRole<Text, staff_role>

pub fn is_administrator(role: Int) -> Bool { role >= administrator_role }

pub check DeviceCaller { pub caller: http.SignedIn<Text>, pub readonly name: Text }

pub DeviceCaller is verbs.Caller<Text> {
  checks = ["device"]

  fn admit(take by: http.SignedIn<Text>, _given: (), edit _tx: verbs.NoDatabase) -> DeviceCaller {
    if by.role != device_role { fail error.forbidden() }
    name: Text = by.id.strip_prefix(device_prefix) else panic("only devices have this role")
    DeviceCaller { caller: by, name }
  }
}

// All callers share one set of ids, so each kind that's stored has its own prefix.
const device_prefix = "device:"
pub fn device_id(name: Str) -> Text { device_prefix + name }
pub fn staff_id(name: Str) -> Text { "staff:{name}" }

pub fn sign_in(administrators: config.Tokens, request: http.SignInRequest) -> auth.SignIn<Text> {
  if auth.verify_token(request.bearer(), administrators) is some(proof) {
    return auth.by_proof(proof, administrator_role)
  }

  auth.by_hash(request.bearer(), hash => match database.state().holder_of(codec.hex(hash)) {
    some(:device(name)) => :found(device_id(name), device_role)
    some(:staff_member(name)) => :found(staff_id(name), staff_role)
    none => :unknown
  })
}
