// Who is calling. The developer sends the token from the DEVELOPER_TOKEN setting.
import keys { Key, Keys }
import settings
import server/auth
import server/http

pub const developer_role = 1

pub fn developer_token() -> Key {
  token = Keys.get("DEVELOPER_TOKEN") else fail settings.invalid("DEVELOPER_TOKEN", "is required")
  if not keys.has_min_size(token, 16) {
    fail settings.invalid("DEVELOPER_TOKEN", "must have at least 16 bytes")
  }

  token
}

pub fn sign_in(request: http.SignInRequest, token: Key) -> auth.SignIn<Text> {
  proof = auth.verify_key("developer", request.bearer(), token) catch e {
    return auth.key_unavailable(e)
  }

  auth.by_proof(proof, developer_role)
}
