# Prices Under the Cloth

A market game for one to twelve players. Camels pass from herders, through brokers, to buyers. You can deal with only a few acquaintances, and only the two of you know your price. A handshake counts for nothing unless it's part of a complete chain at the closing call, when the server settles the chains and reveals each broker's margin and the good trades that never found a path.

## Running it

    stet build
    tmp/main --listen 127.0.0.1:7000

Connect with any line-by-line client, such as `nc 127.0.0.1 7000`. A day lasts three minutes, and `--day 90s` changes that. Nothing is saved, and connections aren't encrypted.

## Playing
Say `join ann`, and then `ready`. Regulars, which the server plays, take the empty seats, so you can start alone. This is part of one day, with `>` before what ann typed. Seats and prices differ every time.

    You are a broker. Buy camels and sell them on, in either order, and keep the difference.
    You buy from deeqa (herder), sahra (herder).
    You sell to hodan (broker), roble (buyer).
    sahra asks 99 for siigo, 186 for gool.
    roble bids 59 for dhudi, 46 for cawlo, 122 for siigo, 115 for gool, 37 for xiito, 146 for idin.
    > buy siigo sahra 99
    * Handshake: you buy siigo from sahra for 99, if a chain settles through you both.
    > sell siigo roble 122
    * Handshake: you sell siigo to roble for 122, if a chain settles through you both.

    == The closing call ==
    Chains settled, first completed first, with each broker's margin:
      siigo  sahra > ann (+23) > roble
      xiito  nimco > guled (+23) > ifrah (+18) > liban
    Good trades that never found a path:
      gool   was worth 150 to sahra, but 185 to warsame

- **Three herders** have two camels each, and gain the price less what the camel is secretly worth to them.
- **Six brokers** gain their margins. They need no money, and may sell a camel before they've found it.
- **Three buyers** have room for two camels each, and gain what a camel is secretly worth to them less its price.

You may promise one camel to several people, since only the first chain to be completed can take it. Holding out gets you a better price, unless a rival's chain gets there first. A fair lasts four days, in which everyone herds once, brokers twice and buys once. Whoever gains the most wins.

| Command | What it does |
|-|-|
| `join NAME [MARKET]` | Takes a place. Friends who name the same market play together, and the default is `burco` |
| `ready` | Opens the next day once everyone is ready, or 30 seconds after the first |
| `look` | Shows the camels, your offers and deals, and the time left |
| `buy CAMEL NAME PRICE`, `sell CAMEL NAME PRICE` | Makes an offer, from 1 to 999, in place of your last. If it meets theirs, you shake hands at their price |
| `withdraw CAMEL NAME` | Takes back an offer. A handshake can't be taken back |
| `say NAME MESSAGE` | Whispers to an acquaintance who's a player |
| `done` | Once all players are done, the regulars finish at once and the closing call comes early |
| `who`, `help`, `quit` | Lists the players, explains the game, or leaves |

## What's proved
- **Tracing** finds every complete chain among the day's deals, and nothing else (src/chains.stet).
- **A chain settles whole or leaves everyone in it untouched.** What a seat gains in a day comes from all of its deals in settled chains, and from no other deal (src/closing.stet).
- **No camel is sold to two final buyers,** and no buyer gets more than two.
- **Chains are taken in the order they were completed.** A complete chain settles unless chains that were completed no later took its camel or filled its buyer.
- **The margins along a chain add up** to exactly the buyer's price minus the herder's, and each is that broker's sale less their purchase.
- **The missed trades** are exactly those where the camel is unsold, and the buyer has room and values it above its herder. None of them had a complete chain.
- **A deal** is between acquaintances, at a price that one had standing, and no worse for the other than the price they named. Later offers and withdrawals never change it (src/cloth.stet).
- **A seat's view** of the bargaining has its own offers and deals, and nobody else's.

## What's only tested
- That the text which is sent says what was worked out, and goes only to the right people. One test replays a day without other people's moves, and expects the same text. Another changes a chain's prices, and expects outsiders to hear the same closing call.
- That offers which meet become a deal, and that a player acts only for their own seat.
- Which chain comes first when one handshake completes several. The closing call is compared with a plain model, on days of every size.
- That regulars sell most of the camels, and don't trade at a loss.
- Parsing, seating, the clock, totals over a fair, players who act at once, and slow or flooding clients. test/run.stet plays the busiest possible day in 25 full markets, on real sockets.
