// The key that the operator gives to those who may open rounds.
import settings
import sha256

// It has no secret if the operator set none, and then any member may organize.
pub type OrganizerKey { secret: settings.Secret? }

fn is_well_formed(key: [u8]) -> Bool {
  16 <= key.size <= 200 and key.all(byte => byte is '!'..='~')
}

pub fn from_settings() -> OrganizerKey {
  // `settings` takes an empty value for no value, which here would let everyone in by mistake.
  is_set = Env.names().has("ORGANIZER_KEY")
  match settings.secret("ORGANIZER_KEY") {
    some(secret) if is_well_formed(secret.expose().bytes) => OrganizerKey { secret }
    none if not is_set => OrganizerKey { secret: none }
    else => fail settings.invalid(
      "ORGANIZER_KEY",
      "has to be 16 to 200 visible ASCII characters, with no spaces",
    )
  }
}

// `sent` is empty if the caller sent no key.
pub fn OrganizerKey.admits(self, sent: [u8]) -> Bool {
  claim result == match @secret {
    some(secret) => sent == secret.expose().bytes
    none => true
  }

  secret = @secret else return true
  sha256.constant_time_eq(sent, secret.expose().bytes)
}
