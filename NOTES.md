# Notes

## Rules that must always hold
1. The server never tells me a price between two other people. Until the closing call, it doesn't even tell me that they've dealt.
2. I deal only with my acquaintances, and I'm never bound to a price that's worse than the one I named. With a pass, what I name is the margin.
3. A chain settles whole or leaves everyone in it untouched.
4. No camel is sold to two final buyers.
5. My chain loses only to chains that were completed before it.
6. The margins along a chain add up to exactly the buyer's price minus the herder's.
7. Every good trade that never found a path is revealed, and no other is called one.
8. Nothing that a regular herder or buyer says to me, or takes from me, depends on its dealings with anyone else.
9. No regular ever loses money by a price that it names or takes.
10. Nobody who had a seat in a fair has a higher total than its winners.
11. A pass makes both of its handshakes or neither.
12. Unless I leave, or trade that camel by hand afterward, every settled chain in which I passed it pays me at least the margin that I last named.
13. During the day, nobody else is told that I'm passing, my margin, or the prices behind it.
14. `recap` changes nothing in the market, and nobody else hears of it.
15. If I heard a closing call and have stayed since, each part of its `recap` is word for word what I heard, whatever has happened since.
16. No refused line, from anyone, changes who gets which seat, or what anything is worth.
17. Before I'm refused, I've been sent all the news for me that the refusal rests on.
18. If I come back to a kept market, I have my whole total. If I'm the first back, my jobs go on in order, and later arrivals get places as in any market.

## Other rules

**Deals and chains**
- Camels move one way between two acquaintances. Everyone has two to four, and a chain has one to three brokers.
- Two people shake hands on a camel once at most. A player may agree to a price that loses them money, and isn't warned.
- Nobody is told during the day that a chain is complete. If one handshake completes several, the first is the one whose previous handshake came first, and so on back.

**Passes**
- A supplier who's a broker counts as able to sell any camel. `off` is refused where there's no pass.
- When a pass withdraws my typed offers, both people are told and other passes follow, as after `withdraw`. Others hear of its own offers only when they change, and I see them only in `look`.
- Among equal prices, a pass takes the person listed first on my screen. If it takes both sides as I set it or change its margin, the purchase comes first, with all that it sets off, and its other offers stay at their old prices.
- Passes go on after `done`, and end at the closing call. If I leave, mine end, and their offers stay as ordinary ones.

**The clock**
- A day opens as soon as it's due, so someone who leaves just after that has a seat in it. Someone who joins later hears its closing call, and gets a seat when the next opens.
- Someone who joins during the countdown is told, alone and after their welcome, how many seconds are left. That's rounded up, and is at least 1.
- There's one warning, when a sixth of the day is left, unless the day ends before then. If it's late, it may say `0:00`.
- `done` can't be taken back, but a player who is done can still trade. An offer that arrives at the closing call or after it is refused.

**The closing call**
- It shows an unsold camel's worth to its herder and to each buyer who missed it, and never a sold camel's worths. It shows every margin, though anyone can estimate prices from those, the grades and the standings.
- The standings rank everyone, player or regular, who has had a seat in this fair. Someone who had none that day is marked `(away today)`. Among equal totals they come after the seated, in alphabetical order, with digits before letters.
- A recap without prices has all of that seat's handshakes, including void ones and those that a regular made there.

**Coming and going**
- A name is 2 to 12 ASCII letters or digits, and begins with a letter. Case is ignored, and the twelve regulars' names are taken. There are to be no passwords, and one person may take several places and deal between them.
- If a player goes during a day, their handshakes stand, and they can't get that seat back. The regular who has it may replace their offers with cheaper asks or higher bids, and its deals count toward their total.
- An absent player's place is remembered until the fair ends. If it has been given away, they get another, and may have a job again. While they're there, their old place counts as nobody's.
- A countdown is called off when the last player goes. A kept market carries on even for someone who's marked as away, and they hear after their welcome that it was kept. A refused `join` doesn't end it.

**Regulars**
- A regular takes a turn 24 times a day, and asks for less as the day goes on. It takes any offer that leaves it two thirds of the gain that it hopes for just then, so it may give me a better price than my rival's.
- A regular broker works out its asks from the least that it can buy for, and its bids from the most that it can sell for. Its secret margins come on top of its hope, in the prices that it names and takes, and never shrink. They're drawn separately for each camel and side each day, so they may happen to be equal.

**Lines and limits**
- A refused line gets a reply that begins with `No:`, and changes nothing. A line may have 256 bytes, and no control characters, tabs or line separators.
- A whisper's spaces include all of Unicode's white space. Any at either end is dropped, and a whisper with nothing else is refused. Characters that only look blank are left in, such as the blank braille pattern (U+2800) or a zero-width space.
- After a burst of 30 moves, a player is slowed to five a second. One who stops reading is disconnected.
- A market announces at most 60 arrivals, departures and `ready`s in any 12 seconds. Any more take effect unannounced, and `who` shows who's there. It's always announced when someone leaves a seat.
