# Prices Under the Cloth

This is a market game for one to twelve players, about bargaining when you can see only a small part of the market. It comes from Somali livestock markets where traders signal their prices under a cloth.

Camels pass from herders, through brokers, to buyers. You can deal with only a few acquaintances, and only the two of you know your price. A handshake counts for nothing unless it's part of a complete chain at the closing call. The server then settles the chains, and reveals each broker's margin and the good trades that never found a path.

## Running it
Build the server and start it from the top of this project.

    stet build
    tmp/main --listen 127.0.0.1:7000

It prints `listening on 127.0.0.1:7000`. A day lasts three minutes, and an option such as `--day 90s` sets any length from `1s` to `20m`. Nothing is saved, and connections aren't encrypted.

## A first day
Open two more terminals, one for ann and one for bo, and connect each with a line-by-line client, such as `nc 127.0.0.1 7000`. Then type these lines in this order, within the day's three minutes.

| Who | Types |
|-|-|
| ann | `join ann` |
| bo | `join bo` |
| ann | `ready` |
| bo | `ready` |
| ann | `sell gool bo 120` |
| bo | `buy gool ann 120` |
| ann | `done` |
| bo | `done` |

This is what ann sees, with `>` before what she types. Whatever is in [square brackets] differs from run to run, since seats and worths are drawn each day. The other ten seats go to regulars, which the server plays, and their offers may arrive at any point in the day.

    PRICES UNDER THE CLOTH
    Take a place with: join NAME, or for a market of your own: join NAME MARKET
    For the rules and the commands, say: help
    > join ann
    Welcome to the market at burco, ann.
    Regulars take any empty seats. When your friends are here, say: ready
    bo has come to the market.
    > ready
    ann is ready.
    The day opens in 30s, or once everyone has said: ready
    bo is ready.

    == Day 1 of 4 is open ==
    You are a broker. Buy camels and sell them on, in either order, and keep the difference.
    You buy from [deeqa (herder), sahra (herder)].
    You sell to [bo (broker), and perhaps a regular].
      [six camels, each with its grade and its herder]
    To name your margin once, say: pass CAMEL MARGIN
    That offers each side the other's best price, with your margin, and shakes hands on
    both sides or neither. To stop, say: pass CAMEL off
    The closing call is in 3:00.
    [deeqa asks 78 for dhudi, 142 for cawlo.]
    > sell gool bo 120
    You ask bo 120 for gool.
    * Handshake: you sell gool to bo for 120, if a chain settles through you both.
    > done
    ann is done for the day.
    bo is done for the day.
    [more offers, as the regulars finish the day]

    == The closing call ==
    Chains settled, first completed first, with each broker's margin:
      [dhudi  deeqa > bile (+26) > ifrah (+23) > liban, and other chains]
    Good trades that never found a path:
      [gool   was worth 125 to sahra, but 151 to warsame, and other trades]
    Your handshakes:
      sell gool to bo for 120: void, its chain was never completed
    Shillings gained after day 1 of 4:
       [all twelve names, each with its rank and total]
    For the next day, say: ready

The handshake is void, because ann never bought gool and bo never sold it on. To complete a chain, each would have had to deal on their other side too, as with `buy CAMEL NAME PRICE` to a herder who has asked that price.

You can also play alone. Say `join ann` and `ready`, and regulars take the other eleven seats.

## How to play
Each day, you have one of three jobs.

- **Three herders** have two camels each, and gain the price less what the camel is secretly worth to them.
- **Six brokers** gain their margins. They need no money, and may sell a camel before they've found it.
- **Three buyers** have room for two camels each, and gain what a camel is secretly worth to them less its price.

You may promise one camel to several people, since only the first chain to be completed can take it. Holding out gets you a better price, unless a rival's chain gets there first. A fair lasts four days, in which everyone herds once, brokers twice and buys once. Whoever gains the most wins, even if they miss the last day, and those who tie all win.

A regular bargains with each acquaintance separately. A regular broker has to quote from its price on the other side, so it keeps a secret margin of 1 to 10 shillings when it buys a camel, and a separate one when it sells. Its quotes still hint at that price, to within ten shillings, and haggling can find its dearest purchase or its lowest sale exactly.

These are the commands.

| Command | What it does |
|-|-|
| `join NAME [MARKET]` | You take a place in the market of that name, or in `burco` if you name none. Anyone who knows a market's name can join it. |
| `ready` | The next day opens once everyone is ready, or 30 seconds after the first player is. |
| `look` | You see the camels, your offers and deals, and the time left. |
| `buy CAMEL NAME PRICE`, `sell CAMEL NAME PRICE` | You offer a price from 1 to 999, in place of your last. If it meets theirs, you shake hands at their price. |
| `withdraw CAMEL NAME` | You take back an offer. A handshake can't be taken back. |
| `pass CAMEL MARGIN`, `pass CAMEL off` | As a broker, you pass that camel's prices on for a margin from 1 to 998, or you stop and withdraw those offers. |
| `say NAME MESSAGE` | You whisper to an acquaintance who's a player. Each run of spaces becomes one, but a long whisper may still wrap, so the start of a line may be theirs and not the server's. |
| `done` | Once all players who have seats are done, the regulars finish at once and the closing call comes early. |
| `recap` | You see the last closing call again, with or without a seat, even in the next fair. If you've left and come back, it shows what became of your handshakes but not their prices, since anyone could have taken your name. |
| `who`, `help`, `quit` | These list the players, explain the game, and leave it. |

### If you're cut off
A regular plays your seat for the rest of the day. Join the same market under the same name, and you have your total, and a seat when the next day opens.

Your name stays taken until the server sees your old connection end. If your network dropped, that may take 30 minutes, which is how long a player may be silent before they're disconnected. Once your name is free, **anyone may take it,** since there are no passwords. They get your total and any market that was kept for you, and they see your handshakes in `recap`, without prices.

If you were its last player, the regulars finish the day at once, and a market that has had a closing call is kept for ten minutes. It carries on if the first to join is named in its latest standings, and anyone else gets a new one. The server keeps the 1,000 that were left most recently. If the last player says `quit`, the market ends at once.

### Passing a camel on
A broker can name a margin once, and stop copying prices from one side to the other. `pass gool 10` withdraws your typed offers for gool. It then asks each customer your suppliers' lowest ask plus 10, and bids each supplier your customers' highest bid less 10. Those offers follow every change at once. Others hear of them as yours, and you see them in `look`.

When someone meets one, you shake hands, and the pass takes the best price on your other side before anyone else can act. That can set off the next broker's pass, so one line can complete a chain. If the best bid already beats the best ask by your margin or more, it takes both, and the whole gap is yours. Either way the pass is used up, and its other offers stay as ordinary ones.

Say it again to change the margin. While it stands you can't `buy`, `sell` or `withdraw` that camel, and you can't set one on a camel that you've shaken hands on today.

Nobody is told that you're passing. But **a pass's offers move with the prices behind them, which others may guess.**

## What's proved
Each proof is about one step, such as a move, a regular's turn, a screen or a closing call. What joins the steps up is only tested: that a line is read as the right move by the right player, that the move is carried out, and that the text says what was worked out and reaches the right connection.

The proofs don't rule out a panic. They take as given the tables of who has which role, who knows whom and whose each camel is.

**The closing call** (src/chains.stet, src/closing.stet)
- **Every complete chain is found,** and is made only of that day's deals.
- **A chain settles whole or leaves everyone in it untouched.** What a seat gains in a day comes from all of its deals in settled chains, at each camel's own worth, and from no other deal.
- **No camel is sold to two final buyers,** and no buyer gets more than two.
- **Chains are taken in the order they were completed.** A complete chain settles unless chains that were completed no later took its camel or filled its buyer. Which comes first when one handshake completes several is only tested.
- **The reason that a handshake is void is true.** It's "never completed" exactly when no complete chain ran through it. Otherwise each chain through it lost its camel or its buyer to chains that came first.
- **The margins along a chain add up** to exactly the buyer's price minus the herder's, and each is that broker's sale less their purchase.
- **The missed trades** are exactly those where the camel is unsold, and the buyer has room and values it above its herder. None of them had a complete chain.
- **The winners** are exactly those whose total nobody else's beats, whether or not they had a seat on the last day (src/results.stet). That everyone who has had a seat has a total, and adding those up, are only tested.

**Seats and places** (src/market.stet, src/main.stet)
- **A refusal can't undo a day's draw.** Only the clock opens a day, in a step of its own that no player's move is part of. That a refused line changes no seat or worth in some other way is only tested.
- **You get your own place back if it's free,** and nobody takes an absent player's place while there's a free one that's no absent player's. That each place is remembered for the right name, and decides the order of its jobs, is only tested.
- **Joining or leaving a market changes no total, no remembered place, and not the count of days played.** When an empty market is kept, for whom and for how long are only tested.

**Bargaining** (src/cloth.stet, src/market.stet)
- **A deal is between acquaintances, at a price that both accepted.** It's the price that one had standing, and no worse for the other than the price they named. Offers that meet always become a deal, and no later move, regular's turn, arrival or departure changes it. The closing call is worked out from all of the day's deals.
- **Your offer stands** until you or your pass replace or withdraw it, or the two of you shake hands on that camel. If you leave it stays, but the regular who takes your seat may replace it. It's proved that other people's offers, withdrawals and passes leave it alone, and only tested that other moves and the clock do.
- **A player offers and withdraws only from their own seat,** for the camel, the person and the price in their move, and the same goes for setting or stopping a pass. No two players share a seat, and a regular never offers from a player's, though that player's pass may follow it.
- **No regular names or takes a price that loses money** (src/day.stet). A herder's or buyer's price always beats the camel's worth to it. A broker's price always beats each price that it has agreed, has standing or names on that turn, on the other side for that camel. That a whole day leaves a broker no loss is only tested.

**Passes** (src/trading.stet, src/passes.stet)
- **A pass's offers are up to date** after every offer, withdrawal and change of pass. Each person is offered the best price on the other side with the margin, and nothing if there's none, or if the result is outside 1 to 999.
- **A pass makes both of its handshakes or neither.** One that stands has made none. Unless it's stopped or its broker leaves, it only ends once they have both bought and sold.
- **A pass pays the margin that you last named, unless you leave or make another offer for that camel.** Once it's used up, each of your sales and leftover asks for that camel beats each purchase and leftover bid by that much or more. Nothing done from another seat undoes that, and nor does withdrawing. If you leave, the regular in your seat may settle for less.
- **During a day, a pass is refused** exactly when you aren't a broker, have shaken hands on that camel, or have no supplier who could sell it. While it stands, your own offers and withdrawals for that camel are refused. Stopping it leaves you no offer for that camel.

That a whole day pays the margin, the order of a chain's handshakes, who is taken among equal prices, and that a leaver's passes end are only tested.

**Secrecy** (src/secrecy.stet, src/closing_secrecy.stet, src/market.stet)
- **Your screens show only what you may know.** The opening screen and `look` depend on no worth or pass but yours, and on no offer or deal between two other people. `look` shows you only your own seat.
- **What two others offer, withdraw or agree doesn't change your offers and deals,** unless it sets off a pass, which may then change its offers or shake hands.
- **A whisper reaches only its two people. So does an offer or a withdrawal, if nobody is passing that camel.** If someone is, they and those who could deal with them in it may hear something too, but nobody else does. That those people aren't told of a withdrawal between two others is only tested.
- **A notice of an offer, a withdrawal or a handshake** depends only on its terms and on people's names.
- **Of a pass, others hear only the usual words** for an offer to them, its withdrawal or their own handshake. That those words have the pass's price, and not the one behind it, is only tested.
- **A regular's offers** depend only on its own greed and secret margins, the time, and what a player in its seat would know.
- **A regular herder or buyer bargains with you separately.** On any turn, the offers that it makes you and takes from you are the same whatever anyone else has offered or agreed.
- **A regular broker's price to you doesn't come from your rival's.** The only dealings that affect it are those with you and with the broker's other side: its suppliers if you buy from it, and its customers if you sell to it. Any of its dealings may make it hold the offer back, and haggling can still find its dearest purchase or lowest sale.
- **The closing call shows no price but your own.** Its parts depend only on the settled chains' camels, people and margins, the missed trades with their worths, the gains and totals, and your own handshakes with what became of each. But if you're in a settled chain, its margins let you work out its other prices.

That each opening screen goes to its own seat, that nothing else is added to the closing call, and that a refusal or other short reply gives nothing away are only tested. Nothing checks what a reply's timing gives away.

**Recap** (src/market.stet, src/recap.stet, src/closing_secrecy.stet)
- **`recap` changes nothing, and nobody else hears of it.** As with any move, the clock first does whatever was due, in a step of its own. It's refused exactly when the market has no call kept.
- **The call is kept in the words that were said,** with each player's own handshakes. Once the day has ended, no move, regular's turn, arrival, departure or new day changes it, until the next closing call.
- **A recap shows no price but your own.** Prices are kept only for the connection that had the seat at the call. Anyone who takes that name later can see whom it shook hands with, on which camels and what became of each, without prices.

That a recap has the call's parts in order and the right day's number, that the call is still kept when a fair ends, and that someone who comes back is shown their handshakes at all are only tested.

## What's checked at run time
A price is from 1 to 999, a name is well formed, and a day has six camels and twelve seats. A pass's new offer never meets a standing one, which is checked each time that it makes one. A panic in a market undoes the change that it was in.

## What's only tested
- **The text.** Every reply to a bargain, and `look`, are compared with a plain model. So is the closing call, on days of every size and with varied worths, and its text is compared with what was worked out.
- **Passes over a whole day.** All that's said and agreed around them is compared with a plain model. Other tests mix them with regulars, leavers and players who act at once, and check that others hear the same as if their offers were typed.
- **Secrecy over a whole day.** Tests replay a day with other people's moves left out, or with the prices and worths that a seat may not know changed, and expect that seat to hear the same. One does so with a regular herder or buyer, leaving out the rivals' moves.
- **A fair:** totals, ranks, who is listed as away, the winners' names, and the totals and jobs of players who leave and come back.
- **Recaps over a fair and into the next,** as people leave and come back, are compared with what each heard. Someone who takes an absent player's name is shown the same whatever that player's prices were.
- **Kept markets** are compared with a plain model, as people come, quit and are cut off: whether the fair carries on, its day, each total and the order of jobs.
- **Refused lines.** The same comings and goings are played with and without them, and have to give the same seats and worths. While two players send lines at once, each refusal has to follow from the news that came before it.
- **The warning** comes once on days of any length, however late the clock is, unless the day ends before its last sixth.
- A regular broker's secret margins, that regulars alone sell 4.5 camels a day or more, and that a whole day leaves a regular broker no loss.
- Parsing, a whisper's spaces, seating, the daily draw, the clock and its countdown, refusals, players who act at once, and clients that are silent or slow, flood or keep reconnecting. test/run.stet plays the busiest possible day in 25 full markets, on real sockets, with a burst of recaps from every player, and then a day in which every broker passes every camel. It also leaves 1,001 markets to be kept.
