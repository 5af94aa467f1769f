// Turns a player's line into a command. Upper and lower case mean the same.
import ./refusals { Refusal }

const default_market = "burco"

// The name of a player or a market. Others see it, so it can't pass for anything else.
pub type Name = Text where is_name(it)

fn is_name(word: Str) -> Bool {
  2 <= word.size <= 12
    and word[0] is 'a'..='z'
    and word.bytes.all(byte => byte is 'a'..='z' | '0'..='9')
}

pub type Command = join(name: Name, market: Name) | who | quit

// Returns none for a blank line.
pub fn parse(line: [u8]) -> Command? {
  text = line.utf8() else fail Refusal.not_text
  if text.char_list().any(char => char.is_unsafe_to_print()) { fail Refusal.not_text }

  lowered = text.lower_ascii()
  match lowered.words().list() {
    [] => none
    ["join", name] => :join(parse_name(name), default_market)
    ["join", name, market] => :join(parse_name(name), parse_name(market))
    ["who"] => :who
    ["quit"] => :quit
    else => fail Refusal.unknown_command
  }
}

fn parse_name(word: Str) -> Name { Name.of(word) else fail Refusal.bad_name }
