# Reviews

## 2027-01-09, at 32ed425
One slight bug, and none in prices, chains, totals, passes or `recap`.

### What I tried
All of it was on the built server, over real sockets.
- **Twelve players:** 900 days and 170,000 moves, with many ties, and prices and margins at their limits. Every notice, closing call, total, winner and recap matched a model of my own. It didn't check the order of one move's notices.
- **Players among regulars:** 720 days on the clock, with passes, and people leaving and coming back. Each `look` matched the notices before it, no regular lost money, and each recap was right for those who stayed, came back or had no seat.
- **Odd input:** lines of 256, 257 and 100,000 bytes, CRLF, bad UTF-8, escapes, emoji, odd numbers, a half-closed socket, the limits of `--day`, and a shutdown during a day.
- **Load:** floods of blank, bad and `help` lines delayed another player by 36 ms at most. 2,000 solo fairs at once took 8 s and 75 MB, and about the same on a second and third round. One connection played 300 days.

### Bugs
1. **A very short day may have no warning.** It's slight, since nobody could play so short a day by hand.
   - Input: run with `--day 1s`, which is allowed. Say `join ann` and `ready`, and wait for the call.
   - Right answer: `! The closing call is in 0:01.` comes first. NOTES.md says "There's a warning when a sixth of the day is left."
   - What it did: there was no warning in 32 of 120 markets that were opened 5 ms apart. With `--day 1300ms` it was 2 of 120, and with `--day 2s` none.

### For the owner to decide
I saw each of these. None breaks a written rule, but each could hurt a player.
1. **A lone player who's cut off loses the whole fair.** ann played day 1 alone, lost her connection on day 2, and came straight back. `recap` said `No: this market hasn't had a closing call yet.`, and `ready` opened day 1. A market ends with its last player, so the ticket's main use for `recap` works only if a friend stays.
2. **A player can't come back until the server sees the old connection end.** While ann's old one was open and silent, as it is when a network drops, `join ann` got `No: someone in that market has that name.` By NOTES.md that can last 30 minutes, which is longer than a fair. She could miss the call that she wanted to see again.
3. **Whoever takes an absent name sees its handshakes, and locks its owner out.** A stranger joined as bo and was shown `buy gool from ann: void, its chain was never completed`, which the call tells nobody else. The real bo, in turn, is shown no prices. This is the open question in NOTES.md.
4. **`done` can be repeated, and everyone hears it each time.** 80 in a row sent `ann is done for the day.` to another player 80 times in 11 seconds. The market's limit on news doesn't count it.
5. **A pass's margin doesn't outlast its broker's connection.** ann's `pass siigo 300` bought for 10 and sold for 310, and then she left. The regular in her seat sold it again for less, and the call showed `ann (+130)`. Rule 12 allows that.

These are already settled as rules, and are still so:
- **One person with several places can win at will.** A broker paid their own herder 999 and sold on for 120, with no warning of the loss. The herder led on 964, and the next had 87.
- **A regular broker gives away a player's exact price.** One that had bought from a player for 95 refused another's bid of 95, and took 96.
- **The margins give away a chain's other prices.** The buyer who paid 130 in `di > ann (-879) > bo (+10) > cy` can work out both 120 and 999.
- **A whisper can pass for the server's words.** 64 blank braille characters before `* Handshake: you buy…` reach the other player as they were sent.
- **A shutdown ends every fair,** with a goodbye and no closing call.

## 2027-01-09, a second review, at 1c96b5c
One way to cheat, and two slight bugs. None is in prices, chains, totals, passes or `recap`.

### What I tried
I looked where the review above didn't, on the built server and over real sockets.
- **The clock's edges:** moves just as a day opens, a regular's turn comes or the call is due, and a server that was paused past the call.
- **Twelve players at once:** 800 days, with everyone's offers, withdrawals and passes still arriving at the call. Both ends of all 28,000 handshakes agreed, and every margin and gain added up.
- **Long waits:** silent clients were dropped at 30:00, even while others played on. Twelve players talked at nearly the allowed pace for 40 minutes, and memory stayed at 3 MB.
- **Limits:** a full server turned newcomers away and kept its players. One who stopped reading was dropped after a minute. 300 visitors at once caused just 60 notices. 10,000 markets on the clock all had their warning, and closed within 0.8 s of their time.
- **Regulars alone** sold 5.06 camels a day over 1,500 days, and none lost money.
- **Also:** places changing hands in a full market, lines sent a byte at a time or cut short, Arabic and Persian whispers, and bad options.

### Bugs
1. **A player can choose their own seat, and take the best one.**
   - Input: ann and bo join a new market, and ann says `ready`. bo says `quit`, and he may be ann's own second connection. As soon as ann hears `bo has left.`, she sends `sell dhudi roble 999` 15 times in one write.
   - Right answer: each of the three inland brokers' seats is as likely as the others, whatever she types. Seats are drawn, and NOTES.md says that a refused line "changes nothing".
   - What it did: in 90 of 90 markets, she got the one seat that sells straight to a buyer, roble. Without those lines she got it in 27 of 90. She needs no second connection: with bo staying and not ready, the same lines just after the 30 seconds ran out got it in 89 of 90.
   - Why it matters: among regulars, that seat gains 74 shillings a day on average, and the other two gain 40 and 11. Her choice also decides everyone else's seat, and nobody is told of it.
2. **A refusal can come before the news that explains it.** It's slight, since the news follows within a fifth of a second.
   - Input: say `join ann` and `ready`. If dhudi's herder is a supplier, at once bid them 400 for it, and withdraw that 0.65 s after the opening. Or keep making offers as the day ends.
   - Right answer: ann hears of the handshake, or hears the closing call, and then the refusal. Until then, all that she's been told is that her bid stands and the day is open.
   - What it did: `No: you have no such offer standing.` came first in 57 of 66 tries, as if she were free of the bid, and then `* Handshake: you buy dhudi…`. At the day's end, `No: the market isn't open. For the next day, say: ready` came before `== The closing call ==`.
3. **An absent player's place can be given away while another is free.** It's slight, since it takes a full market and several changes between two days.
   - Input: p0 to p11 join in order, and play day 1. Then p5 leaves, xx joins, p7 leaves, p5 joins, xx leaves, p3 leaves, yy joins and p3 joins. All play days 2 to 4.
   - Right answer: yy gets the place that xx left, which is no absent player's, since p5 is back and has another. NOTES.md says that a newcomer gets an absent player's place "only if no other is free". So p3 is a herder, a broker twice and then a buyer.
   - What it did: yy got p3's place, and p3 was a herder, a buyer, a herder and a broker.

### For the owner to decide
I saw each of these, and none breaks a written rule. The five in the review above are still open.
1. **A broker can spoil a regular's day at no cost.** On day 2, ann bid her suppliers 999 for every camel, sold none, and said `done`. Her handshakes were void, so she lost nothing. Over 300 days, her suppliers gained 16 a day each, against 29 when she did nothing. A regular can win the fair, so this is a free way to hold one back.
2. **The luck of the seat is large.** The averages in bug 1 are for the same job and the same way of playing. Buyers gain from 24 to 42, by seat. Each day's seat is drawn afresh, so a fair needn't even that out.
3. **A player may be called `you`.** Their acquaintance then reads `you bids 40, you ask you 90` in `look`, and `you whispers: …`.
