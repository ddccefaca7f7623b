// What holds for the server as a whole.
import server/scenarios { anonymous }
import ./scenes { client, outcome, with_server }

with scenarios

fn padded_to(size: Size) -> Text { `{"certified":true}`.pad_end(size) }

test "a stranger is unauthorized, whatever else is wrong" {
  with_server(() => {
    for stranger in [anonymous(), client("eve"), anonymous().with_header("authorization", "desk")] {
      for path in ["/installers/ann", "/nowhere", "/installers/%ff", "/a/../b"] {
        expect outcome(stranger.put(path, padded_to(16_385))) == "401 unauthorized"
      }
    }
  })
}

test "a body over 16,384 bytes is too large, whatever the route" {
  with_server(() => {
    expect outcome(client("desk").put("/installers/ann", padded_to(16_384))) == "200"
    for path in ["/installers/ann", "/nowhere", "/a/../b"] {
      expect outcome(client("bob").put(path, padded_to(16_385))) == "413 too_large"
    }
  })
}

test "an unknown route or method is not found" {
  with_server(() => {
    for path in ["/", "/installers", "/installers/", "/installers/ann/", "/a/../installers/ann"] {
      expect outcome(client("bob").put(path, "")) == "404 not_found"
    }

    for method in ["GET", "POST", "DELETE", "OPTIONS", "BREW"] {
      expect outcome(client("bob").call(method, "/installers/ann", "")) == "404 not_found"
    }
  })
}
