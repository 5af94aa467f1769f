# Notes

## Rules that must always hold
1. The server never tells me a price between two other people. Until the closing call, it doesn't even tell me that they've dealt.
2. I deal only with my acquaintances, and I'm never bound to a price that's worse than the one I named. With a pass, what I name is the margin.
3. A chain settles whole or leaves everyone in it untouched.
4. No camel is sold to two final buyers.
5. My chain loses only to chains that were completed before it.
6. The margins along a chain add up to exactly the buyer's price minus the herder's.
7. Every good trade that never found a path is revealed, and no other is called one.
8. Nothing that a regular herder or buyer says to me, or takes from me, depends on its dealings with anyone else.
9. No regular ever loses money by a price that it names or takes.
10. Nobody who had a seat in a fair has a higher total than its winners.
11. A pass makes both of its handshakes or neither.
12. Unless I leave, or trade that camel by hand afterward, every settled chain in which I passed it pays me at least the margin that I last named.
13. During the day, nobody else is told that I'm passing, my margin, or the prices behind it.
14. `recap` changes nothing in the market, and nobody else hears of it.
15. If I heard a closing call and have stayed since, each part of its `recap` is word for word what I heard, whatever has happened since.
16. No refused line, from anyone, changes who gets which seat, or what anything is worth.
17. Before I'm refused, I've been sent all the news for me that the refusal rests on.
18. If I come back to a kept market, I have my whole total. If I'm the first back, my jobs go on in order, and later arrivals get places as in any market.

## Other rules
- Nobody is told during the day that a chain is complete.
- Camels move one way between two acquaintances. Everyone has two to four, and a chain has one to three brokers.
- Two people shake hands on a camel once at most, and can't change the price afterward.
- A player may agree to a price that loses them money, and isn't warned.
- Only a broker in an open day may set a pass, and not for a camel that they've shaken hands on today, or that none of their suppliers could sell. A supplier who's a broker could sell any camel. `off` is refused where there's no pass.
- Setting a pass first withdraws my typed offers for that camel. Both people are told, and other passes follow each withdrawal, as after `withdraw`.
- Others hear of a pass's offers as if I'd typed each one, and only when it changes. I see them only in `look`. With no price to go by, or a result outside 1 to 999, there's no offer.
- Among equal prices, a pass takes the person listed first on my screen.
- If, when I set a pass or change its margin, the best bid beats the best ask by the margin or more, it takes both as they stand. The purchase comes first, with all that it sets off. Any other offers that it had made stay at their old prices.
- Passes go on after `done`, and end at the closing call. If I leave, mine end, and their offers stay as ordinary ones.
- If one handshake completes several chains, the first is the one whose previous handshake came first, and so on back.
- Chains compete for a buyer as well as for a camel, since a buyer has room for two.
- The closing call announces no price, but it reveals each margin, whatever can be worked out from that. Someone in a settled chain can work out its other prices from their own, and anyone can estimate them from the camel's grade and the standings.
- Only an unsold camel and a buyer with room make a missed trade. A sold camel has none, even if another buyer valued it more.
- A missed trade reveals what the unsold camel was worth to its herder and to that buyer. A sold camel's worths are never shown.
- A market keeps only its latest closing call for `recap`, until the next one, even into a new fair. Before its first, `recap` is refused.
- `recap` shows a handshake's price only on the connection that held that seat at the call. Anyone else who has that seat's name is shown its handshakes without prices, as in `buy gool from bo: SETTLED`. That includes void ones, and those that a regular made there.
- An offer that arrives at the closing call or after it is refused.
- There's one warning, before the call, when a sixth of the day is left. If it's late, it may say `0:00`. A day that ends before its last sixth has none.
- `done` can't be taken back, but a player who is done can still trade until the call.
- Someone who joins during the countdown to a day is told, alone and after their welcome, how many seconds are left. That's rounded up, and is at least 1.
- A day opens as soon as it's due, so someone who joins just after that has no seat in it, and someone who leaves just after has one.
- Someone who joins during a day hears its closing call, and gets a seat when the next opens.
- If a player leaves or is cut off, their handshakes stand, and a regular plays their seat for the rest of the day. It may replace their offers with cheaper asks or higher bids, and its deals count toward their total. They can't get that seat back, since nothing proves who they are.
- A fair's totals go by name, so someone who comes back under the same name keeps theirs. The standings list everyone, player or regular, who has had a seat in this fair, and the ranks and winners are among all of them. Those who tie all win.
- In the standings, someone who had no seat that day is marked `(away today)`. Among equal totals they come after the seated, in alphabetical order, with digits before letters.
- An absent player's place is kept until the fair ends, so their jobs carry on in order when they come back. A newcomer gets it only if no other is free. Its owner then gets another, and may have a job again. While they're there, their old place is kept for nobody.
- Anyone who knows a market's name can join it.
- If a market's last player says `quit`, it ends at once. If they go in any other way, regulars finish an open day at once, and a countdown is called off. The market is then kept for ten minutes, if it has had a closing call, counting that day's. Otherwise it ends.
- If a player named in its latest standings joins a kept market, even one marked as away, it carries on, with its totals, places and `recap`. After the welcome, they hear that it was kept. Anyone else who joins first gets a new market, and the kept one ends. A refused `join` ends nothing.
- At most 1,000 markets are kept. For one more, the one that's been empty longest ends.
- Names aren't protected, and there are to be no passwords. So anyone who takes an absent player's name gets their total, their kept market, and their handshakes in `recap`, without prices. One person may take several places, and deal between them.
- A name is 2 to 12 ASCII letters or digits, and begins with a letter. Case is ignored, and the twelve regulars' names are taken.
- A regular knows only what a player in its seat would. It takes a turn 24 times a day, and asks for less as the day goes on. It takes any offer that leaves it two thirds of the gain that it hopes for just then, so it may give me a better price than my rival's.
- A regular broker works out its asks from the least that it can buy for, and its bids from the most that it can sell for, and never from my rival's price. It holds back an offer that could lose it money.
- A regular broker keeps two secret margins of 1 to 10 shillings for each camel, one for buying and one for selling. They're drawn separately each day, so they may happen to be equal. Each comes on top of its hope, in the prices that it names and takes, and never shrinks.
- A regular broker's dearest purchase and lowest sale can be found by haggling. One that has bought at 50 and at 95 refuses a bid of 95, and takes 96.
- Regulars alone sell 4.5 camels a day or more, on average.
- A refused line gets a reply that begins with `No:`, and changes nothing. A line may have 256 bytes, and no control characters.
- Each run of white space in a whisper, Unicode's included, becomes one plain space, for both people. Any at either end is dropped, and a whisper with nothing else is refused. A tab or a line separator is refused, as in any line.
- A whisper keeps characters that look blank but aren't white space, such as the blank braille pattern (U+2800) or a zero-width space.
- After a burst of 30 moves, a player is slowed to five a second. One who's silent for 30 minutes, or stops reading, is disconnected.
- A market announces at most 60 arrivals, departures and `ready`s in any 12 seconds. Any more take effect unannounced, and `who` shows who's there. It's always announced when someone leaves a seat.
