# Notes

## Open questions
- **Do prices stay secret after the closing call?** SPEC.md says that only two people know each price, and also that margins are revealed. Here no price is ever announced, but each margin is. So someone in a settled chain can work out its other prices from their own.
- **Which chain is first when one handshake completes several?** SPEC.md doesn't say. Here it's the one whose previous handshake came first, and so on back.
- **Do chains compete only for a camel?** Here they also compete for a buyer, who has room for two camels.

## Rules that must always hold
1. Until the closing call, nothing that I'm sent depends on a price between two other people. The closing call gives margins, and none of their prices.
2. I deal only with my acquaintances, and I'm never bound to a price that's worse than the one I named.
3. A chain settles whole or leaves everyone in it untouched.
4. No camel is sold to two final buyers.
5. My chain loses only to chains that were completed before it.
6. The margins along a chain add up to exactly the buyer's price minus the herder's.
7. Every good trade that never found a path is revealed, and no other is called one.
