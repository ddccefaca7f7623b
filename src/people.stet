// The people in TOKENS.
import settings
import server/config
import ./refusal { Refusal }

pub fn is_desk(name: Str) -> Bool { name == "desk" }

// Returns a name that a caller gave, if it's in TOKENS.
pub fn known(name: Str) -> Text {
  if not settings.Given<config.Tokens>.get().has(name) { fail Refusal.malformed }
  name
}
