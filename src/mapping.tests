fn decode(old_fields: Str, new_fields: Str) -> Mapping {
  json.decode_strict<Mapping>(
    "\{\"title\":\"T\",\"old_fields\":[{old_fields}],\"new_fields\":[{new_fields}]}"
  )
}

const code = `{"name":"CODE","width":4}`
const id = `{"name":"id","room":{"width":4},"source":"CODE"}`

test "a new field is required, and counts bytes, unless the file says otherwise" {
  expect decode(code, id).new_fields == [
    NewField {
      name: "id",
      room: Room { width: 4, unit: :bytes },
      role: :required,
      pieces: [Piece.plain("CODE")],
    },
  ]
}

test "a file that doesn't make sense is refused" {
  expect decode("{code},{code}", id) fails json.Error { .. }
  expect decode(code, "{id},{id}") fails json.Error { .. }
  expect decode("", id) fails json.Error { .. }
  expect decode(`{"name":" ","width":4}`, "") fails json.Error { .. }
  expect decode(`{"name":"CODE","width":0}`, "") fails json.Error { .. }
  expect decode(`{"name":"CODE","width":4,"is_kye":true}`, "") fails json.Error { .. }
}

test "a file may have a name that a form would refuse as blank" {
  expect decode(`{"name":"\u200f","width":4}`, "").old_fields[0].name == "\u{200f}"
}

test "a file can't give one code two replacements" {
  field = `{"name":"id","room":{"width":4},"chain":[{"replace":{"codes":{"A":"1","B":"2"}}}]}`
  expect decode(code, field).new_fields[0].chain[0].description() == "2 codes"
  expect decode(code, field.replace(`"B"`, `"A"`)) fails json.Error { .. }
}

test "a plain source is written as its name, and any other as its pieces" {
  plain = decode(code, id)
  expect json.encode(plain).contains(`"role":"required","source":"CODE","chain":[]`)

  pieces = `"pieces":[{"fixed":"0 "},{"reads":{"old_field":"CODE"}}]`
  joined = decode(code, id.replace(`"source":"CODE"`, pieces))
  expect joined.new_fields[0].source_description() == `"0 " + CODE`
  expect json.decode_strict<Mapping>(json.encode(joined)) == joined
  expect decode(code, id.replace(`"source"`, "{pieces},\"source\"")) fails json.Error { .. }
  expect decode("", id.replace(`"source":"CODE"`, pieces)) fails json.Error { .. }
}
