import random

expect parse("  JOIN Ann ") == :join("ann", "burco")
expect parse("join ann2 Hargeisa") == :join("ann2", "hargeisa")
expect parse(" ") is none
expect parse(" Recap ") == :play(:recap)
expect parse("dance") fails :unknown_command

test "a name is 2 to 12 letters or digits, and begins with a letter" {
  expect parse("join abcdefghijkl") is not none
  expect parse("join {each("a", "abcdefghijklm", "2b", "ann:", "zoë")}") fails :bad_name
}

test "a line that could upset a terminal is refused" {
  expect parse(each("who\r", "\u{1b}[2J", "\u{202e}who")) fails :not_text
  expect parse([0xff]) fails :not_text
}

expect parse("Sell Dhudi Bo 999") == :play(:offer(:sell, :dhudi, "bo", 999))
expect parse("buy gool bo 1") == :play(:offer(:buy, :gool, "bo", 1))
expect parse("withdraw idin bo") == :play(:withdraw(:idin, "bo"))
expect parse("buy bo gool 50") fails :unknown_camel
expect parse("buy gool 50") fails :offer_usage

test "a price is a whole number from 1 to 999" {
  price = each("0", "1000", "-5", "+5", "5.0", "99999999999999999999999")
  expect parse("buy gool bo {price}") fails :bad_price
}

expect parse("Pass Gool 1") == :play(:pass(:gool, 1))
expect parse("pass idin 998") == :play(:pass(:idin, 998))
expect parse("pass gool OFF") == :play(:stop_pass(:gool))
expect parse("pass bo 10") fails :unknown_camel
expect parse("pass gool bo 10") fails :pass_usage

test "a margin is a whole number from 1 to 998" {
  margin = each("0", "999", "-5", "+5", "5.0", "on", "99999999999999999999999")
  expect parse("pass gool {margin}") fails :bad_margin
}

expect parse(" SAY  Bo  Nabad,  Saaxiib! ") == :play(:say("bo", "Nabad, Saaxiib!"))
expect parse("say bo ") fails :say_usage

// Unicode's white space, less the control characters and line separators, which no line may have.
const spaces: List<Text> = [
  " ",
  "\u{a0}",
  "\u{1680}",
  "\u{2000}",
  "\u{2001}",
  "\u{2002}",
  "\u{2003}",
  "\u{2004}",
  "\u{2005}",
  "\u{2006}",
  "\u{2007}",
  "\u{2008}",
  "\u{2009}",
  "\u{200a}",
  "\u{202f}",
  "\u{205f}",
  "\u{3000}",
]

fn draw_gap(edit rng: random.Rng, at_least: Size) -> Text {
  List.filled_by(at_least + rng.below(4), _ => spaces[rng.below(spaces.size)]).join("")
}

test "a whisper is its words with one plain space between, however it was spaced" (seed: Int) {
  var rng = random.new(seed)
  words = ["Nabad,", "*", "zoë", "駱駝"].first_items(each(0..=4)).map(word => "{word}")
  var line = "say bo {draw_gap(edit rng, 0)}"
  for at, word in words {
    line.add(word + draw_gap(edit rng, if at + 1 < words.size { 1 } else { 0 }))
  }

  if words.is_empty() {
    expect parse(line) fails :say_usage
  } else {
    expect parse(line) == :play(:say("bo", words.join(" ")))
  }
}

test "any line is parsed or refused" (line: List<u8>) {
  _ = parse(line) catch _ { none }
}
