// Each route's replies, and the order of its refusals.
import server/scenarios
import ./scenes { certify, client, outcome, with_server }

with scenarios

test "the desk gives and removes certification" {
  with_server(() => {
    expect certify("ann", true).body == `{"name":"ann","certified":true}`
    expect certify("ann", false).body == `{"name":"ann","certified":false}`
    expect certify("bob", false).body == `{"name":"bob","certified":false}`
    expect certify("a/b é", true).text_at("name") == "a/b é"
  })
}

test "certifying is refused as forbidden, then missing, then malformed" {
  with_server(() => {
    expect outcome(client("ann").put("/installers/eve", `{}`)) == "403 forbidden"
    expect outcome(client("desk").put("/installers/eve", `{}`)) == "400 missing"
    expect outcome(client("desk").put("/installers/ann", `{"certified":1}`)) == "400 malformed"
    expect outcome(certify("eve", true)) == "400 malformed"
    expect outcome(certify("Ann", false)) == "400 malformed"
  })
}
