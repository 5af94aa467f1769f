// Turns a player's line into a command. Upper and lower case mean the same.
import unicode
import ./camels { Camel, Price }
import ./cloth { Side }
import ./identity { Name }
import ./passes { Margin }
import ./refusals { Refusal }

const default_market = "burco"

pub const help = """
  Camels pass from herders, through brokers, to buyers. You can deal only with your
  acquaintances, and only the two of you know your price. A handshake counts for
  nothing unless it's part of a complete chain at the closing call. Each camel goes
  down the first of its chains to be completed, if that buyer has room for it.
    join NAME [MARKET]       take a place in a market
    who                      list the players in your market
    ready                    ask for the next day to open
    look                     show the camels, your offers and deals, and the time left
    buy CAMEL NAME PRICE     bid. If it meets their price, you shake hands
    sell CAMEL NAME PRICE    ask. If it meets their price, you shake hands
    withdraw CAMEL NAME      take back your offer. A handshake can't be taken back
    pass CAMEL MARGIN        as a broker, offer each side the other's best price, with
                             your margin. If one is met, you shake hands on both sides
    pass CAMEL off           stop passing it on, and take back those offers
    say NAME MESSAGE         whisper to an acquaintance
    done                     ask for the closing call, which comes once all are done
    recap                    show the last closing call again
    quit                     leave
  """

pub type Command = join(name: Name, market: Name) | play(Move) | help | quit

// What a player can do in a market.
pub type Move =
  | who
  | ready
  | done
  | look
  | recap
  | offer(side: Side, camel: Camel, other: Name, price: Price)
  | withdraw(camel: Camel, other: Name)
  | pass(camel: Camel, margin: Margin)
  | stop_pass(camel: Camel)
  | say(other: Name, message: Text)

// Returns none for a blank line.
pub fn parse(line: [u8]) -> Command? {
  text = line.utf8() else fail Refusal.not_text
  if text.char_list().any(char => char.is_unsafe_to_print()) { fail Refusal.not_text }

  lowered = text.lower_ascii()
  match lowered.words().list() {
    [] => none
    ["join", name] => :join(parse_name(name), default_market)
    ["join", name, market] => :join(parse_name(name), parse_name(market))
    ["help"] => :help
    ["quit"] => :quit
    ["say", other, _, ..] =>
      :play(:say(parse_name(other), parse_whisper(after_word(after_word(text)))))
    else => :play(parse_move(lowered))
  }
}

fn parse_move(line: Str) -> Move {
  match line.words().list() {
    ["who"] => :who
    ["ready"] => :ready
    ["done"] => :done
    ["look"] => :look
    ["recap"] => :recap
    ["buy", camel, other, price] =>
      :offer(:buy, parse_camel(camel), parse_name(other), parse_price(price))
    ["sell", camel, other, price] =>
      :offer(:sell, parse_camel(camel), parse_name(other), parse_price(price))
    ["withdraw", camel, other] => :withdraw(parse_camel(camel), parse_name(other))
    ["pass", camel, "off"] => :stop_pass(parse_camel(camel))
    ["pass", camel, margin] => :pass(parse_camel(camel), parse_margin(margin))
    ["buy", ..] | ["sell", ..] => fail Refusal.offer_usage
    ["withdraw", ..] => fail Refusal.withdraw_usage
    ["pass", ..] => fail Refusal.pass_usage
    ["say", ..] => fail Refusal.say_usage
    ["join", ..] => fail Refusal.join_usage
    else => fail Refusal.unknown_command
  }
}

fn after_word(text: Str) -> Str { (text.trim().cut(' ').1 else "").trim() }

// Padding could push the end of a whisper onto a line of its own, to pass for the server's words.
fn parse_whisper(text: Str) -> Text {
  words = unicode.words(text)
  if words.is_empty() { fail Refusal.say_usage }
  words.join(" ")
}

fn parse_camel(word: Str) -> Camel { Camel.from_name(word) else fail Refusal.unknown_camel }

fn parse_price(word: Str) -> Price {
  number = word.parse_digits(10) else fail Refusal.bad_price
  Price.of(number) else fail Refusal.bad_price
}

fn parse_margin(word: Str) -> Margin {
  number = word.parse_digits(10) else fail Refusal.bad_margin
  Margin.of(number) else fail Refusal.bad_margin
}

fn parse_name(word: Str) -> Name { Name.of(word) else fail Refusal.bad_name }
