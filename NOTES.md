# Notes

## Open questions
- **Is the mill's fee an entitlement that has to be drawn before a batch closes?** Taken as no. The
  fee stays at the mill, and a batch closes once every grower has collected their share.
- **What if a grower never collects?** The batch stays settled and the oil stays owed. SPEC.md allows
  no other way to close it, so there's no write-off.
- **Is the fee one for the mill, or one for each batch?** Taken as one for the mill. A batch keeps
  the fee and the cap that were in force when it was settled.

## Rules that must always hold
1. No oil is lost or made up: the growers' shares plus the fee are exactly what was pressed.
2. My share of a pool follows my accepted weight, and is rounded the same way every time.
3. The mill never takes more than the cap, however poor the yield.
4. Nobody draws more than they're owed, and a repeated request never counts twice.
5. A batch closes only when every grower has drawn exactly their share, and then it never changes.
6. My fruit is pressed once, and in the kind of pressing that I asked for.
7. Other growers can't see my deliveries or my balances.
