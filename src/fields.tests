fn flag(body: Str) -> Bool { Fields(body, ["flag"]).bool("flag") }

test "a body has to be one JSON object" {
  body =
    each("", "[]", "null", "true", `"flag"`, `{"flag":true`, `{"flag":true} 1`, `{"flag":true,}`)
  expect flag(body) fails :malformed
}

test "an absent field is missing, even if another is malformed" {
  expect flag(each(`{}`, `{"Flag":true}`, `{"inner":{"flag":true}}`)) fails :missing
  expect Fields(`{"flag":null}`, ["flag", "other"]) fails :missing
}

test "a boolean is true or false, and nothing else" {
  expect flag(` {"flag": true} `) and not flag(`{"flag":false}`)
  expect flag("\{\"flag\":{each("null", "1", `"true"`, "[true]")}}") fails :malformed
}

test "unknown fields are ignored, as long as they're JSON" {
  (open, close) = ("[".repeat(5_000), "]".repeat(5_000))
  expect flag(`{"a":1e999,"a":"\u0000\ud800","flag":true}`)
  expect flag("\{\"flag\":true,\"deep\":{open}1{close}}")
  expect flag("\{\"flag\":true,\"deep\":{open}oops{close}}") fails :malformed
}

test "where only some fields are allowed, those may still be repeated or escaped" {
  Fields(`{"flag":true,"fl\u0061g":false}`, []).allow_only(["flag", "other"])
  body = each(`{"flag":true,"flag\u0000":true}`, `{"\ud800":1e999}`)
  expect Fields(body, []).allow_only(["flag", "other"]) fails :malformed
}

test "a repeated field has its last value" { expect not flag(`{"flag":true,"flag":false}`) }

fn holding(value: Str) -> Fields { Fields("\{\"it\":{value}}", ["it"]) }
fn money(value: Str) -> Cents { holding(value).cents("it") }

test "money is a whole number from 1 to 1,000,000,000, with no fraction or exponent" {
  expect money("1") == 1 and money("1000000000") == 1_000_000_000
  value = each("0", "-1", "1000000001", "18446744073709551617", "1.0", "1e2", "01", `"1"`, "null")
  expect money(value) fails :malformed
}

test "a date is a real one, written as YYYY-MM-DD" {
  for real in ["2020-02-29", "2000-02-29", "0000-02-29", "9999-12-31"] {
    expect "{holding(json.quote(real)).date("it")}" == real
  }

  for unreal in ["2021-02-29", "1900-02-29", "2020-04-31", "2020-13-01", "2020-01-00"] {
    expect holding(json.quote(unreal)).date("it") fails :malformed
  }

  for misspelled in ["", "2020-1-01", "+020-01-01", "2020/01/01", "2020-01-01T00:00:00Z"] {
    expect holding(json.quote(misspelled)).date("it") fails :malformed
  }

  expect holding("20200101").date("it") fails :malformed
}

test "a serial is 1 to 40 ASCII letters, digits or hyphens" {
  for serial in ["-", "Az-09", "x".repeat(40)] {
    expect holding(json.quote(serial)).serial("it") == serial
  }

  for serial in ["", "x".repeat(41), "R_1", "R 1", "R/1", "é", "R\n"] {
    expect holding(json.quote(serial)).serial("it") fails :malformed
  }

  expect holding("1").serial("it") fails :malformed
}

fn remark(value: Str) -> Remark { holding(value).remark("it") }

test "a reason or grounds is 1 to 300 bytes, with no ASCII control character" {
  for text in [" ", "~", `"\ud800"`, "x".repeat(300), "é".repeat(150), "\u{80}\u{fffd}"] {
    expect remark(json.quote(text)) == text
  }

  for text in ["", "x".repeat(301), "é".repeat(150) + "x"] {
    expect remark(json.quote(text)) fails :malformed
  }

  for code in 0..128 {
    escaped = "\"a\\u{code.hex(4)}\""
    if code < 32 or code == 127 {
      expect remark(escaped) fails :malformed
    } else {
      expect remark(escaped).size == 2
    }
  }

  for value in ["null", "7", "true", `["a"]`] { expect remark(value) fails :malformed }
}

test "a reason or grounds is measured after its escapes are read, and has to be UTF-8" {
  expect remark("\"{`\ud83c\udfe0`.repeat(75)}\"") == "🏠".repeat(75)
  expect remark(each(`"\ud83c"`, `"a\udfe0"`, `"\udfe0\ud83c"`)) fails :malformed
  expect Fields(concat([`{"it":"`, [0xff], `"}`]), ["it"]) fails :malformed
}
