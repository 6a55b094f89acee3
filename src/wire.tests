expect parse("join ann-2 64 phrases") == :join("ann-2", Phrasing { length: 64, unit: :phrases })
expect parse("pong 7 1800000000000000\r") == :pong(7, 1_800_000_000_000_000)

test "a bad join or pong is malformed" {
  expect parse(each("", "sing", "bye now", "join ann 4", "join ann 4 bars")) is none
  expect parse("join ann {each("0", "65", "-4", "4.0")} beats") is none
  expect parse("join {each("Ann", "a/b", "a".repeat(33))} 4 beats") is none
  expect parse("pong 1 {each("-1", "9007199254740993", "99999999999999999999")}") is none
}

expect parse("on 0 127 1 12:959")
  == :on(0, Note { pitch: 127, velocity: 1, start: Stamp { beat: 12, tick: 959 } })

test "a note's numbers have to be in range" {
  expect parse("on 1 60 90 {each("4", "4:", ":0", "4:960", "-1:0", "4:-1", "4.5")}") is none
  expect parse("on {each("-1 60 90", "1 128 90", "1 60 0", "1 60 128")} 4:0") is none
}

expect parse("tempo 20") == :tempo(20) and parse("tempo 400") == :tempo(400)
expect parse("tempo 19") is none and parse("tempo 401") is none

expect parse("canon 0") == :canon(0, [])

expect parse("canon 9007199254740992 ben 1  cat 128")
  == :canon(1 << 53, [Part { name: "ben", gap: 1 }, Part { name: "cat", gap: 128 }])

test "a canon has a number, and up to 15 parts that each have a name and a gap" {
  expect parse("canon{each("", " -1", " 9007199254740993", " ben 4")}") is none
  expect parse("canon 1 {each("Ben 4", "ben 4 cat", "ben cat", "ben -4")}") is none
  expect parse("canon 1{" ben 1".repeat(15)}") is not none
  expect parse("canon 1{" ben 1".repeat(16)}") is none
}

expect parse("cancel 9007199254740992  0") == :cancel(Change { beat: 1 << 53, length: 0 })
expect parse("cancel 0 9007199254740992") == :cancel(Change { beat: 0, length: 1 << 53 })

test "a cancel has just two whole numbers, up to 2^53" {
  odd = each("", "x", "-1", "+1", "1.0", "1 1", "9007199254740993", "99999999999999999999")
  expect parse("cancel 16 {odd}") is none and parse("cancel {odd} 500000") is none
}
