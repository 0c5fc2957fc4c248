# Notes

## Open questions
- **Should an ejection charge that fires under thrust ground a rocket?** In a mixed cluster, one motor's charge can fire while another still burns. The spec gives no such rule, so it's a reason not to fly only if that charge lights the next stage. Every charge is on the timeline, for the officer to judge.
- **Does the club's waiver limit the class?** The spec gives no limit, so no class is a reason not to fly.
- **May the officer take a decision back?** The spec doesn't say. A decision is final, so that a log that was downloaded stays true, and the flyer enters a new card to try again.

## Rules that must always hold
1. My rocket's class comes from the sum of all its motors. A ends at 2,500 mNs, each later letter doubles the limit, and a sum exactly on a limit takes the lower letter.
2. A cluster burns out when its longest-burning motor does.
3. If an upper stage would ignite before any motor below it has burned out, the card says that the rocket can't fly.
4. A card is never marked approved while it lists a reason not to fly.
5. Only the officer decides a card, and neither the design nor the decision changes afterward.
6. A card or a decision that was acknowledged is never lost, and each decision is in its day's log once.
