expect parse("  JOIN Ann ") == :join("ann", "burco")
expect parse("join ann2 Hargeisa") == :join("ann2", "hargeisa")
expect parse(" ") is none
expect parse("dance") fails :unknown_command

test "a name is 2 to 12 letters or digits, and begins with a letter" {
  expect parse("join abcdefghijkl") is not none
  expect parse("join {each("a", "abcdefghijklm", "2b", "ann:", "zoë")}") fails :bad_name
}

test "a line that could upset a terminal is refused" {
  expect parse(each("who\r", "\u{1b}[2J", "\u{202e}who")) fails :not_text
  expect parse([0xff]) fails :not_text
}

expect parse("Sell Dhudi Bo 999") == :play(:offer(:sell, :dhudi, "bo", 999))
expect parse("buy gool bo 1") == :play(:offer(:buy, :gool, "bo", 1))
expect parse("withdraw idin bo") == :play(:withdraw(:idin, "bo"))
expect parse("buy bo gool 50") fails :unknown_camel
expect parse("buy gool 50") fails :offer_usage

test "a price is a whole number from 1 to 999" {
  price = each("0", "1000", "-5", "+5", "5.0", "99999999999999999999999")
  expect parse("buy gool bo {price}") fails :bad_price
}

expect parse(" SAY  Bo  Nabad,  Saaxiib! ") == :play(:say("bo", "Nabad,  Saaxiib!"))
expect parse("say bo ") fails :say_usage

test "any line is parsed or refused" (line: List<u8>) {
  _ = parse(line) catch _ { none }
}
