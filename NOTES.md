# Notes

## Open questions
- **Should a regular broker's secret margin differ between its two sides?** Here there's one for each camel, so it can cancel out. If ann bids 300, the broker bids 266, and its supplier takes that in the same sixth of the day, then bo is asked 266 + 34, which is ann's very price. bo can't tell that from any other ask. A margin for each side would blur it.
- **Should the secret margin also apply to a broker's dearest purchase?** Here it's added to the cheapest, and an offer is held back only if it could lose money. So a broker that has bought at 50 and at 95 refuses a bid of 95 and takes 96, and a patient customer can find the 95. Its lowest sale shows in the same way. Holding back more would blur that, but could cost sales.
- **Should a whisper lose characters that look blank but aren't white space?** Here it keeps them, such as the blank braille pattern (U+2800), or zero-width spaces between plain ones, so they can still pad it. Some scripts need such characters, and a long whisper can wrap without them.

## Rules that must always hold
1. The server never tells me a price between two other people. Until the closing call, it doesn't even tell me that they've dealt.
2. I deal only with my acquaintances, and I'm never bound to a price that's worse than the one I named.
3. A chain settles whole or leaves everyone in it untouched.
4. No camel is sold to two final buyers.
5. My chain loses only to chains that were completed before it.
6. The margins along a chain add up to exactly the buyer's price minus the herder's.
7. Every good trade that never found a path is revealed, and no other is called one.
8. Nothing that a regular herder or buyer says to me, or takes from me, depends on its dealings with anyone else.
9. No regular ever loses money by a price that it names or takes.
10. Nobody who had a seat in a fair has a higher total than its winners.

## Other rules
- Nobody is told during the day that a chain is complete.
- Camels move one way between two acquaintances. Everyone has two to four, and a chain has one to three brokers.
- Two people shake hands on a camel once at most, and can't change the price afterward.
- A player may agree to a price that loses them money, and isn't warned.
- If one handshake completes several chains, the first is the one whose previous handshake came first, and so on back.
- Chains compete for a buyer as well as for a camel, since a buyer has room for two.
- The closing call announces no price, but it reveals each margin, whatever can be worked out from that. Someone in a settled chain can work out its other prices from their own, and anyone can estimate them from the camel's grade and the standings.
- Only an unsold camel and a buyer with room make a missed trade. A sold camel has none, even if another buyer valued it more.
- A missed trade reveals what the unsold camel was worth to its herder and to that buyer. A sold camel's worths are never shown.
- An offer that arrives at the closing call or after it is refused. There's a warning when a sixth of the day is left.
- `done` can't be taken back, but a player who is done can still trade until the call.
- Someone who joins during the countdown to a day is told, alone and after their welcome, how many seconds are left. That's rounded up, and is at least 1.
- Someone who joins during a day hears its closing call, and gets a seat when the next opens.
- If a player leaves or is cut off, their handshakes stand, and a regular plays their seat for the rest of the day. It may replace their offers with cheaper asks or higher bids, and its deals count toward their total. They can't get that seat back, since nothing proves who they are.
- A fair's totals go by name, so someone who comes back under the same name keeps theirs. The standings list everyone, player or regular, who has had a seat in this fair, and the ranks and winners are among all of them. Those who tie all win.
- In the standings, someone who had no seat that day is marked `(away today)`. Among equal totals they come after the seated, in alphabetical order, with digits before letters.
- An absent player's place is kept until the fair ends, so their jobs carry on in order when they come back. A newcomer gets it only if no other is free. Its owner then gets another, and may have a job again.
- A market ends when its last player leaves. Anyone who knows its name can join it.
- Names aren't protected for now, so anyone who takes an absent player's name gets their total. One person may take several places, and deal between them.
- A name is 2 to 12 ASCII letters or digits, and begins with a letter. Case is ignored, and the twelve regulars' names are taken.
- A regular knows only what a player in its seat would. It takes a turn 24 times a day, and asks for less as the day goes on. It takes any offer that leaves it two thirds of the gain that it hopes for just then, so it may give me a better price than my rival's.
- A regular broker works out its asks from the least that it can buy for, and its bids from the most that it can sell for, and never from my rival's price. It holds back an offer that could lose it money.
- A regular broker keeps a secret margin of 1 to 10 shillings, drawn each day for each camel. It comes on top of its hope, in the prices that it names and takes, and never shrinks.
- Regulars alone sell 4.5 camels a day or more, on average.
- A refused line gets a reply that begins with `No:`, and changes nothing. A line may have 256 bytes, and no control characters.
- Each run of white space in a whisper, Unicode's included, becomes one plain space, for both people. Any at either end is dropped, and a whisper with nothing else is refused. A tab or a line separator is refused, as in any line.
- After a burst of 30 moves, a player is slowed to five a second. One who's silent for 30 minutes, or stops reading, is disconnected.
- A market announces at most 60 arrivals, departures and `ready`s in any 12 seconds. Any more take effect unannounced, and `who` shows who's there. It's always announced when someone leaves a seat.
