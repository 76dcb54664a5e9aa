// How keys that collide, or nearly do, are shown.
import ../examples { joined_from, review_of, with_steps }
import ../mapping { NewField }
import ../pieces { Piece }
import ../room { Room }
import ./driver { open_review }
import /test/keystrokes { down }

test "a collision shows each part of its keys, with those that look the same together" {
  var plan = joined_from([2, 2], [])
  plan.new_fields = plan.old_fields.map(source => NewField {
    name: source.name.lower_ascii(),
    room: Room { width: 4 },
    role: :key,
    pieces: [Piece.plain(source.name)],
    chain: [:trim],
  })

  var user = open_review(review_of(plan, ["1 2 ", "3 4 ", " 12\0", "3  4x", "1 2 "]))
  shown = user.words("2")
  expect shown.contains("5 records: 4 converted 1 rejected 0 shortened 4 keys collide")
  expect shown.contains("(key) different keys become equal blocks approval 5")
  expect shown.contains("(key) old key is repeated needs a look 2")

  examples = shown.lines().filter(line => line.contains("→"))
  expect examples.map(line => copy line.replace("│", "").trim()) == [
    `#1 #5 "1 |2 " → "1|2"`,
    `#3 " 1|2‹U+0000›" → "1|2‹U+0000›"`,
    `#2 "3 |4 " → "3|4"`,
    `#4 "3 | 4" → "3|4"`,
  ]
}

test "a no-break space inside a key tells it apart, a tab doesn't, and both are spelled out" {
  var plan = joined_from([4], [with_steps("A", [])])
  plan.new_fields[0].room.width = 8

  var user = open_review(review_of(plan, ["417 ", "4\u{a0}17"]))
  apart = user.words("3" + down)
  expect apart.contains("0 keys collide") and apart.contains(`id "4‹U+00A0›17"`)

  user = open_review(review_of(plan, ["417 ", "4\t17"]))
  equal = user.words("2")
  expect equal.contains("2 keys collide") and equal.contains(`#2 "4‹U+0009›17" → "4‹U+0009›17"`)
}
