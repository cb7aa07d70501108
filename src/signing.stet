// The developer's private key, which signs passes. The runtime holds it, so no code here can read
// it, save it or show it.
import codec
import error
import json
import keys { Key, Keys }
import settings
import ./answers { PassTerms }

// Without a key, passes aren't offered.
pub type Signer { key: Key? }

pub fn from_settings() -> Signer {
  key = Keys.get_private_key("PASS_KEY") else return Signer { key: none }

  // Any kind of private key gets this far, and only an Ed25519 one can sign this way.
  if Keys.sign_with(key, :ed25519, "") is not :ok(_) {
    fail settings.invalid("PASS_KEY", "must be an Ed25519 private key, in PEM")
  }

  Signer { key }
}

pub fn Signer.has_key(self) -> Bool { @key is not none }

// Returns the pass as the app gets it.
pub fn Signer.sign(self, terms: PassTerms) -> Text {
  key = @key else panic("a pass is only given if there's a key")
  object = json.encode(terms)
  :ok(signature) =
    Keys.sign_with(key, :ed25519, object) else fail error.new(503, "a pass couldn't be signed")
  "{codec.base64_url(object)}.{codec.base64_url(signature)}"
}
