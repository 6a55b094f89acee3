expect parse("join ann-2 64 phrases") == :join("ann-2", Phrasing { length: 64, unit: :phrases })
expect parse("pong 7 1800000000000000\r") == :pong(7, 1_800_000_000_000_000)

test "a bad join or pong is malformed" {
  expect parse(each("", "sing", "bye now", "join ann 4", "join ann 4 bars")) is none
  expect parse("join ann {each("0", "65", "-4", "4.0")} beats") is none
  expect parse("join {each("Ann", "a/b", "a".repeat(33))} 4 beats") is none
  expect parse("pong 1 {each("-1", "9007199254740993", "99999999999999999999")}") is none
}
