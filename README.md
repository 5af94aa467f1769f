# Prices Under the Cloth

This is a market game for one to twelve players, about bargaining when you can see only a small part of the market. It comes from Somali livestock markets where traders signal their prices under a cloth.

Camels pass from herders, through brokers, to buyers. You can deal with only a few acquaintances, and only the two of you know your price. A handshake counts for nothing unless it's part of a complete chain at the closing call. The server then settles the chains, and reveals each broker's margin and the good trades that never found a path.

## Running it
Build the server and start it from the top of this project.

    stet build
    tmp/main --listen 127.0.0.1:7000

It prints `listening on 127.0.0.1:7000`. A day lasts three minutes, and an option such as `--day 90s` sets any length from `1s` to `20m`. Nothing is saved, and connections aren't encrypted.

## A first day
Open two more terminals, one for ann and one for bo, and connect each with a line-by-line client, such as `nc 127.0.0.1 7000`. Then type these lines in this order, within the day's three minutes.

| Who | Types |
|-|-|
| ann | `join ann` |
| bo | `join bo` |
| ann | `ready` |
| bo | `ready` |
| ann | `sell gool bo 120` |
| bo | `buy gool ann 120` |
| ann | `done` |
| bo | `done` |

This is what ann sees, with `>` before what she types. Whatever is in [square brackets] differs from run to run, since seats and worths are drawn each day. The other ten seats go to regulars, which the server plays, and their offers may arrive at any point in the day.

    PRICES UNDER THE CLOTH
    Take a place with: join NAME, or for a market of your own: join NAME MARKET
    For the rules and the commands, say: help
    > join ann
    Welcome to the market at burco, ann.
    Regulars take any empty seats. When your friends are here, say: ready
    bo has come to the market.
    > ready
    ann is ready.
    The day opens in 30s, or once everyone has said: ready
    bo is ready.

    == Day 1 of 4 is open ==
    You are a broker. Buy camels and sell them on, in either order, and keep the difference.
    You buy from [deeqa (herder), sahra (herder)].
    You sell to [bo (broker), and perhaps a regular].
      [six camels, each with its grade and its herder]
    To name your margin once, say: pass CAMEL MARGIN
    That offers each side the other's best price, with your margin, and shakes hands on
    both sides or neither. To stop, say: pass CAMEL off
    The closing call is in 3:00.
    [deeqa asks 78 for dhudi, 142 for cawlo.]
    > sell gool bo 120
    You ask bo 120 for gool.
    * Handshake: you sell gool to bo for 120, if a chain settles through you both.
    > done
    ann is done for the day.
    bo is done for the day.
    [more offers, as the regulars finish the day]

    == The closing call ==
    Chains settled, first completed first, with each broker's margin:
      [dhudi  deeqa > bile (+26) > ifrah (+23) > liban, and other chains]
    Good trades that never found a path:
      [gool   was worth 125 to sahra, but 151 to warsame, and other trades]
    Your handshakes:
      sell gool to bo for 120: void, its chain was never completed
    Shillings gained after day 1 of 4:
       [all twelve names, each with its rank and total]
    For the next day, say: ready

The handshake is void, because ann never bought gool and bo never sold it on. To complete a chain, each would have had to deal on their other side too, as with `buy CAMEL NAME PRICE` to a herder who has asked that price.

You can also play alone. Say `join ann` and `ready`, and regulars take the other eleven seats.

## How to play
Each day, you have one of three jobs.

- **Three herders** have two camels each, and gain the price less what the camel is secretly worth to them.
- **Six brokers** gain their margins. They need no money, and may sell a camel before they've found it.
- **Three buyers** have room for two camels each, and gain what a camel is secretly worth to them less its price.

You may promise one camel to several people, since only the first chain to be completed can take it. Holding out gets you a better price, unless a rival's chain gets there first. A fair lasts four days, in which everyone herds once, brokers twice and buys once. Whoever gains the most wins, even if they miss the last day, and those who tie all win.

A regular bargains with each acquaintance separately. A regular broker has to quote from its price on the other side, so it keeps a secret margin of 1 to 10 shillings when it buys a camel, and a separate one when it sells. Its quotes still hint at that price, to within ten shillings, and haggling can find its dearest purchase or its lowest sale exactly.

These are the commands.

| Command | What it does |
|-|-|
| `join NAME [MARKET]` | You take a place in the market of that name, or in `burco` if you name none. Anyone who knows a market's name can join it. |
| `ready` | The next day opens once everyone is ready, or 30 seconds after the first player is. |
| `look` | You see the camels, your offers and deals, and the time left. |
| `buy CAMEL NAME PRICE`, `sell CAMEL NAME PRICE` | You offer a price from 1 to 999, in place of your last. If it meets theirs, you shake hands at their price. |
| `withdraw CAMEL NAME` | You take back an offer. A handshake can't be taken back. |
| `pass CAMEL MARGIN`, `pass CAMEL off` | As a broker, you pass that camel's prices on for a margin from 1 to 998, or you stop and withdraw those offers. |
| `say NAME MESSAGE` | You whisper to an acquaintance who's a player. Each run of spaces becomes one, but a long whisper may still wrap, so the start of a line may be theirs and not the server's. |
| `done` | Once all players who have seats are done, the regulars finish at once and the closing call comes early. |
| `recap` | You see the last closing call again, with or without a seat, even in the next fair. If you've left and come back, it shows what became of your handshakes but not their prices, since anyone could have taken your name. |
| `who`, `help`, `quit` | These list the players, explain the game, and leave it. |

### If you're cut off
A regular plays your seat for the rest of the day. Join the same market under the same name, and you have your total, and a seat when the next day opens.

Your name stays taken until the server sees your old connection end. If your network dropped, that may take 30 minutes, which is how long a player may be silent before they're disconnected. Once your name is free, **anyone may take it,** since there are no passwords. They get your total and any market that was kept for you, and they see your handshakes in `recap`, without prices.

If you were the market's last player, the regulars finish the day at once, and a market that has had a closing call is kept for ten minutes. It carries on if the first to join is named in its latest standings, and anyone else gets a new one. The server keeps the 1,000 that were left most recently. If the last player says `quit`, the market ends at once.

### Passing a camel on
A broker can name a margin once, and stop copying prices from one side to the other. `pass gool 10` withdraws your typed offers for gool. It then asks each customer your suppliers' lowest ask plus 10, and bids each supplier your customers' highest bid less 10. Those offers follow every change at once. Others hear of them as yours, and you see them in `look`.

When someone meets one, you shake hands, and the pass takes the best price on your other side before anyone else can act. That can set off the next broker's pass, so one line can complete a chain. If the best bid already beats the best ask by your margin or more, it takes both, and the whole gap is yours. Either way the pass is used up, and its other offers stay as ordinary ones.

Say it again to change the margin. While it stands you can't `buy`, `sell` or `withdraw` that camel, and you can't set one on a camel that you've shaken hands on today.

Nobody is told that you're passing. But **a pass's offers move with the prices behind them, which others may guess.**

## What's proved
Everything in this section is proved, and the next two sections have what isn't. Each proof is about one step, such as a move or a closing call. The proofs don't rule out a panic, and they take as given who has which job, who knows whom and whose each camel is.

**The closing call**
- Every complete chain is found, from all of that day's deals and no others.
- A chain settles whole or leaves everyone in it untouched.
- No camel is sold to two final buyers, and no buyer gets more than two.
- A complete chain settles unless chains that were completed no later took its camel or filled its buyer, and the reason that a handshake is void is true.
- Each margin is a broker's sale less their purchase, and a chain's margins add up to the buyer's price minus the herder's.
- A trade is called missed exactly when the camel is unsold, and the buyer has room and values it above its herder.
- The winners are exactly those whose total nobody beats.

**Seats and places**
- Only the clock draws a day, in a step that no refusal can undo. No two players share a seat.
- You get your own place back if it's free, and nobody takes an absent player's place while there's a free one that's no absent player's.
- Joining or leaving changes no total, no remembered place and no count of days.

**Bargaining**
- A deal is between acquaintances, at a price that one had standing and the other accepted. Offers that meet always become a deal, and nothing changes it during the day.
- Other people's offers, withdrawals and passes leave your typed offer standing, unless they take it.
- You offer, withdraw and pass only from your own seat, on the terms in your move. A regular never offers from a player's seat.
- A regular names and takes only prices that beat the camel's worth to it, or for a broker, its own prices on the other side.

**Passes**
- A pass offers each side the other's best price with its margin, or nothing if there's no such price from 1 to 999.
- A pass makes both of its handshakes or neither. Its sales beat its purchases by the margin that you last named, or more, unless you leave or make another offer for that camel.
- During a day, a pass is refused exactly when you aren't a broker, have shaken hands on that camel, or have no supplier who could sell it. While it stands you can't trade that camel by hand, and stopping it leaves you no offer for it.

**Secrecy**
- The opening screen and `look` depend on no worth or pass but yours, and on no dealings between two others. `look` shows only your own seat.
- What two others do changes your offers and deals only by setting off a pass.
- A whisper reaches only its two people. So does an offer or a withdrawal, except that anyone who's passing that camel, or could deal in it with someone who is, may hear something too.
- A notice of an offer, a withdrawal or a handshake depends only on its terms and on names. Of a pass, others hear only such notices.
- A regular goes only by what a player in its seat would know, the time, and its own greed and margins. A regular herder or buyer bargains with you separately. A regular broker's price doesn't come from your rival's, though any of its dealings may make it hold an offer back.
- The closing call's parts show no price but your own. If you're in a settled chain, its margins still let you work out its other prices.

**Recap**
- `recap` changes nothing, nobody else hears of it, and it's refused only before a market's first call.
- The call is remembered in the words that were said, until the next one.
- Its prices are shown only to the connection that had the seat.

## What's checked at run time
A price is from 1 to 999, a name is well formed, a day has six camels and twelve seats, and a pass's new offer never meets a standing one. A panic in a market undoes the change that it was in.

## What's only tested
Everything in this section is tested, often against a plain model, but isn't proved.

- **Joining the steps up.** A line is read as the right move by the right player, and the move is carried out. The text says what was worked out, and reaches the right connection.
- **The closing call.** Chains that one handshake completes come in the right order. Everyone who has had a seat has a total, and the totals, ranks and away marks are right.
- **Seats and places.** A refused line changes no seat or worth. Each place is remembered for the right name, and decides the order of its jobs. An empty market is kept when, for whom and for as long as it should be.
- **Bargaining.** Other moves and the clock leave your offer standing. A regular broker keeps its secret margins, and a whole day leaves it no loss. Regulars alone sell 4.5 camels a day or more, on average.
- **Passes.** A whole day pays the margin, handshakes come in order, the right person is taken among equal prices, and a leaver's passes end.
- **Secrecy.** You hear the same all day when the prices and worths that you may not know are changed. Each opening screen goes to its own seat, and nothing is added to the closing call. Others hear a pass's price and not the one behind it, and hear of no withdrawal between two others. Refusals and other short replies give nothing away.
- **Recap.** It has the call's parts in order with the right day, lasts into the next fair, and shows someone who comes back their handshakes.
- **The clock and connections.** The draw, the countdown and the warning work, and news comes before a refusal that rests on it. The server copes with players who act at once, and with clients that are silent or slow, flood or keep reconnecting. It plays the busiest possible day in 25 full markets on real sockets.

Nothing checks what a reply's timing gives away.

To run the checks, use `stet prove --thorough`, and then `stet test --thorough --scripts`.
