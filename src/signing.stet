// The developer's private key, which signs passes. The runtime holds it, so no code here can read
// it, save it or show it.
import keys { Key, Keys }
import settings

// Returns the key from the PASS_KEY setting, or none if passes aren't offered.
pub fn pass_key() -> Key? {
  key = try Keys.get_private_key("PASS_KEY")

  // Any kind of private key gets this far, and only an Ed25519 one can sign this way.
  if Keys.sign_with(key, :ed25519, "") is not :ok(_) {
    fail settings.invalid("PASS_KEY", "must be an Ed25519 private key, in PEM")
  }

  key
}
