fn flag(body: Str) -> Bool { Fields(body, ["flag"]).bool("flag") }

test "a body has to be one JSON object" {
  body =
    each("", "[]", "null", "true", `"flag"`, `{"flag":true`, `{"flag":true} 1`, `{"flag":true,}`)
  expect flag(body) fails :malformed
}

test "an absent field is missing, even if another is malformed" {
  expect flag(each(`{}`, `{"Flag":true}`, `{"inner":{"flag":true}}`)) fails :missing
  expect Fields(`{"flag":null}`, ["flag", "other"]) fails :missing
}

test "a boolean is true or false, and nothing else" {
  expect flag(` {"flag": true} `) and not flag(`{"flag":false}`)
  expect flag("\{\"flag\":{each("null", "1", `"true"`, "[true]")}}") fails :malformed
}

test "unknown fields are ignored, as long as they're JSON" {
  (open, close) = ("[".repeat(5_000), "]".repeat(5_000))
  expect flag(`{"a":1e999,"a":"\u0000\ud800","flag":true}`)
  expect flag("\{\"flag\":true,\"deep\":{open}1{close}}")
  expect flag("\{\"flag\":true,\"deep\":{open}oops{close}}") fails :malformed
}

test "a repeated field has its last value" { expect not flag(`{"flag":true,"flag":false}`) }
