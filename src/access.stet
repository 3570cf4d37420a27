// Who is calling. A handler's first parameter is one of the callers here.
import server/auth
import server/config
import server/http
import server/verbs

const administrator_role = 2

pub type Administrator = verbs.HasRole<Text, administrator_role>

pub fn sign_in(administrators: config.Tokens, request: http.SignInRequest) -> auth.SignIn<Text> {
  auth.by_proof(auth.verify_token(request.bearer(), administrators), administrator_role)
}
