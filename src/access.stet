// Who is calling. The developer sends the token from the DEVELOPER_TOKEN setting, and a customer or
// their installation sends a license key.
import codec
import error
import keys { Key, Keys }
import settings
import server/auth
import server/http
import ./state { database }

const customer_role = 0
pub const developer_role = 1

pub const developer_id = "developer"

// This keeps a license whose id is "developer" apart from the developer.
const customer_prefix = "license:"

pub fn developer_token() -> Key {
  token = Keys.get("DEVELOPER_TOKEN") else fail settings.invalid("DEVELOPER_TOKEN", "is required")
  if not keys.has_min_size(token, 16) {
    fail settings.invalid("DEVELOPER_TOKEN", "must have at least 16 bytes")
  }

  token
}

pub fn sign_in(request: http.SignInRequest, token: Key) -> auth.SignIn<Text> {
  proof = auth.verify_key(developer_id, request.bearer(), token) catch e {
    return auth.key_unavailable(e)
  }

  if proof is not none { return auth.by_proof(proof, developer_role) }

  auth.by_hash(request.bearer(), hash => {
    // `find` would copy the whole license, even for a call that's about to be turned away.
    [id] = database.state().licenses.all_with_key(it => it.key_hash, codec.hex(hash)).keys()
      else return :unknown
    :found("{customer_prefix}{id}", customer_role)
  })
}

// Returns the id of the license whose key this user signed in with, or none for the developer.
pub fn license_of(user_id: Str) -> Str? { user_id.strip_prefix(customer_prefix) }

// A customer's route takes no other id.
pub fn own_license(user_id: Str) -> Text { license_of(user_id) else fail error.forbidden() }

// A proof about the store can't see that a route takes `Staff`, so each of its changes asks again.
pub fn require_developer(user_id: Str) {
  if user_id != developer_id { fail error.forbidden() }
}
