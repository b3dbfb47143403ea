// The code that people need to sign up, if the operator has set one.
import settings
import sha256

const min_chars = 16

// Only the code's hash is kept, so no reply or log can show it. It's none if sign-up is open.
pub type JoinCode { hash: [u8; 32]? }

pub fn from_settings() -> JoinCode {
  if settings.secret("JOIN_CODE") is some(code) and code.expose().char_count() >= min_chars {
    return JoinCode { hash: sha256.sha256(code.expose()) }
  }

  // `settings` takes an empty variable for one that isn't set, which would open sign-up by
  // accident.
  if not Env.names().has("JOIN_CODE") { return JoinCode { hash: none } }
  fail settings.invalid("JOIN_CODE", "must have at least {min_chars} characters")
}

pub fn JoinCode.admits(self, sent: Str?) -> Bool {
  claim result == (@hash is none or (sent is some(code) and @hash == sha256.sha256(code)))

  expected = @hash else return true
  sent is some(code) and sha256.constant_time_eq(sha256.sha256(code), expected)
}
