# Reviews

## 2027-01-09, at 32ed425
One slight bug, and none in prices, chains, totals, passes or `recap`.

### What I tried
All of it was on the built server, over real sockets.
- **Twelve players:** 900 days and 170,000 moves, with many ties, and prices and margins at their limits. Every notice, closing call, total, winner and recap matched a model of my own. It didn't check the order of one move's notices.
- **Players among regulars:** 720 days on the clock, with passes, and people leaving and coming back. Each `look` matched the notices before it, no regular lost money, and each recap was right for those who stayed, came back or had no seat.
- **Odd input:** lines of 256, 257 and 100,000 bytes, CRLF, bad UTF-8, escapes, emoji, odd numbers, a half-closed socket, the limits of `--day`, and a shutdown during a day.
- **Load:** floods of blank, bad and `help` lines delayed another player by 36 ms at most. 2,000 solo fairs at once took 8 s and 75 MB, and about the same on a second and third round. One connection played 300 days.

### Bugs
1. **A very short day may have no warning.** It's slight, since nobody could play so short a day by hand.
   - Input: run with `--day 1s`, which is allowed. Say `join ann` and `ready`, and wait for the call.
   - Right answer: `! The closing call is in 0:01.` comes first. NOTES.md says "There's a warning when a sixth of the day is left."
   - What it did: there was no warning in 32 of 120 markets that were opened 5 ms apart. With `--day 1300ms` it was 2 of 120, and with `--day 2s` none.

### For the owner to decide
I saw each of these. None breaks a written rule, but each could hurt a player.
1. **A lone player who's cut off loses the whole fair.** ann played day 1 alone, lost her connection on day 2, and came straight back. `recap` said `No: this market hasn't had a closing call yet.`, and `ready` opened day 1. A market ends with its last player, so the ticket's main use for `recap` works only if a friend stays.
2. **A player can't come back until the server sees the old connection end.** While ann's old one was open and silent, as it is when a network drops, `join ann` got `No: someone in that market has that name.` By NOTES.md that can last 30 minutes, which is longer than a fair. She could miss the call that she wanted to see again.
3. **Whoever takes an absent name sees its handshakes, and locks its owner out.** A stranger joined as bo and was shown `buy gool from ann: void, its chain was never completed`, which the call tells nobody else. The real bo, in turn, is shown no prices. This is the open question in NOTES.md.
4. **`done` can be repeated, and everyone hears it each time.** 80 in a row sent `ann is done for the day.` to another player 80 times in 11 seconds. The market's limit on news doesn't count it.
5. **A pass's margin doesn't outlast its broker's connection.** ann's `pass siigo 300` bought for 10 and sold for 310, and then she left. The regular in her seat sold it again for less, and the call showed `ann (+130)`. Rule 12 allows that.

These are already settled as rules, and are still so:
- **One person with several places can win at will.** A broker paid their own herder 999 and sold on for 120, with no warning of the loss. The herder led on 964, and the next had 87.
- **A regular broker gives away a player's exact price.** One that had bought from a player for 95 refused another's bid of 95, and took 96.
- **The margins give away a chain's other prices.** The buyer who paid 130 in `di > ann (-879) > bo (+10) > cy` can work out both 120 and 999.
- **A whisper can pass for the server's words.** 64 blank braille characters before `* Handshake: you buy…` reach the other player as they were sent.
- **A shutdown ends every fair,** with a goodbye and no closing call.
