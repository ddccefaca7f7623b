// A warranty desk for roofs. SPEC.md describes it, and NOTES.md lists what must always hold.
//
// Settings: PORT, DATA (the folder for its data) and TOKENS (name:token pairs, or JSON).

import cores
import settings
import system
import server/auth
import server/config
import server/http
import server/saved_state
import ./people
import ./refusal { Refusal }
import ./routes
import ./state { database }

const host = "127.0.0.1"
const max_body = 16_384

// Refuses with 401, then 413 and then 404. The handlers make the later checks.
data SpecOrder {}

SpecOrder is http.Order<Text> {
  fn answer(self, edit arrived: http.Arrived<Text>, steps: http.OrderSteps<Text>) -> http.Response {
    arrived.require_caller()
    arrived.read_body(steps, max_body)
    (method, path) = (arrived.request().method, arrived.request().path)
    route = arrived.routes_at(path).first_where(route => route.method == method)
      else fail Refusal.not_found.to_error()
    arrived.run(steps, route)
  }
}

fn main() {
  system.private_file_modes()  // so that this machine's other users can't read what it saves
  port = settings.port("PORT") else 8080
  tokens = people.read_tokens()

  http_config = http.Config {
    max_body,
    // A path may be as long as a request's head, so that a long serial gets the spec's refusals.
    max_path_bytes: 32_768,
    // An installer's name may be "." or "..". No path here names a file.
    dot_segments: http.allow_dot_segments(),
  }

  // Check the settings first, since opening the data may upgrade it, and that can't be undone.
  http_config.validate(host)
  with saved_state.Store = database.open(), settings.Given = settings.give(tokens) {
    cores.each(config.core_count(port), _ => {
      http.serve(
        host,
        port,
        http_config,
        request => auth.by_token(request.bearer(), tokens),
        refusal.respond,
        routes.add_routes,
        store: database.upkeep(),
        order: SpecOrder {},
      )
    })
  }
}
