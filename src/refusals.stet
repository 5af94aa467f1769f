// Every reason that a player's line can be refused. A refused line changes nothing.
pub table Refusal | message: Str {
  not_text        | "send plain UTF-8 text, without control characters."
  too_long        | "that line is too long."
  join_first      | "first take a place, with: join NAME, or: join NAME MARKET"
  already_joined  | "you are already in a market."
  bad_name        | "a name is 2 to 12 letters or digits, and begins with a letter."
  name_taken      | "someone in that market has that name."
  market_full     | "that market is full. Start another, with: join NAME MARKET"
  unknown_command | "that isn't a command. For a list, say: help"
  offer_usage     | "write it as: buy CAMEL NAME PRICE, or: sell CAMEL NAME PRICE"
  withdraw_usage  | "write it as: withdraw CAMEL NAME"
  pass_usage      | "write it as: pass CAMEL MARGIN, or: pass CAMEL off"
  say_usage       | "write it as: say NAME MESSAGE"
  join_usage      | "write it as: join NAME, or: join NAME MARKET"
  unknown_camel   | "there's no camel of that name."
  bad_price       | "a price is a whole number of shillings, from 1 to 999."
  bad_margin      | "a margin is a whole number of shillings, from 1 to 998."
  not_open        | "the market isn't open. For the next day, say: ready"
  already_open    | "the market is already open."
  no_seat         | "you'll have a seat when the next day opens."
  no_call         | "this market hasn't had a closing call yet."
  stranger        | "you don't know anyone of that name."
  not_listening   | "a regular has that seat, and only talks in prices."
  wrong_way       | "you can only buy from your suppliers, and sell to your customers."
  wrong_herder    | "that camel belongs to another herder."
  already_agreed  | "you two have already shaken hands on that camel."
  no_offer        | "you have no such offer standing."
  not_broker      | "only a broker can pass a camel on."
  already_dealt   | "you have already shaken hands on that camel today."
  no_supplier     | "none of your suppliers could sell that camel."
  no_pass         | "you aren't passing that camel on."
  passing         | "you are passing that camel on. To stop, say: pass CAMEL off"
}

pub fn Refusal.reply(self) -> Text { "No: {@message}" }
