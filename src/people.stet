// The people in TOKENS.
import settings
import server/config
import ./refusal { Refusal }

// Reads TOKENS, and fails if the desk couldn't certify someone in it.
pub fn read_tokens() -> config.Tokens {
  tokens = config.tokens_from_env("TOKENS")
  for name in tokens.names() {
    if is_unroutable(name) {
      fail settings.invalid(
        "TOKENS",
        "the name {name} can't be certified, since it has both a slash and a lone . or ..",
      )
    }
  }

  tokens
}

const path_separators = ascii_set(`/\;`)

// Whether the server library refuses a path that has this name in it, however it's escaped.
fn is_unroutable(name: Str) -> Bool {
  name.has('/') and name.split_in(path_separators).any(piece => piece == "." or piece == "..")
}

pub fn is_desk(name: Str) -> Bool { name == "desk" }

// Returns a name that a caller gave, if it's in TOKENS.
pub fn known(name: Str) -> Text {
  if not settings.Given<config.Tokens>.get().has(name) { fail Refusal.malformed }
  name
}
