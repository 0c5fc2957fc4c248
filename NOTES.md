# Notes

## Rules that must always hold
1. A rocket's class comes from the sum of all its motors. A ends at 2,500 mNs, each later letter doubles the limit, and a sum exactly on a limit takes the lower letter.
2. A cluster burns out when its longest-burning motor does. If an upper stage would ignite before any motor below it has burned out, the card says that the rocket can't fly.
3. A card is never marked approved while it lists a reason not to fly. So while a launch is open, a card is approved only if it's within that launch's limits at that moment.
4. Only the officer decides a card, opens, changes, closes or lists launches, or downloads a log.
5. Only the officer who was last named can log in, and only with the password last accepted for that name.
6. A card's design never changes, and once it's decided, neither do its decision or its reasons, whatever happens to a launch. Changing the limits decides no card, and a change that's refused changes nothing.
7. A card or a decision that was acknowledged is never lost, and each decision is in its day's log once.
8. One form, sent any number of times unchanged, never has two cards waiting. It never leads to a card that another form made, or to one with a different flyer or rocket.
9. For a day, repeating an entry under its `idempotency-key`, from its address, gets the first card, whatever the rocket's size. But a repeat counts as a try, so it gets 429 while its address is over the hourly limit.
10. At most one launch is open, and one that's closed is never reopened. Only its limits can change, and only while it's open.
11. A change from the desk's form never replaces limits other than those that its page showed.
12. Even in a crash, a launch either closes with every waiting card turned away, or stays open and turns none away.

## Other rules

### Rockets
- Any sum up to 2,500 mNs is class A. There's no 1/2A or 1/4A.
- All of a stage's motors light together, and may do so at the very instant of the last burnout below them.
- A stage that nothing lights is a reason not to fly. It's left off the timeline, and so is a stage that waits on its burnout or its charge.
- A late ignition or a high class is a reason not to fly only if it's over a launch's limit.
- A design is refused, with no card, if its sum is past class Z, or it has over 10 stages, over 100 motors in a stage, or a time of over an hour.

### Names and notes
- The name of a flyer, a rocket or a launch is one line of up to 100 characters. A motor's name may have 24, and the officer's note 500.
- The pages drop direction marks from these (U+061C, U+200E, U+200F, U+202A to U+202E and U+2066 to U+2069), and then the spaces around them, before counting. A note or a motor's name with nothing left is left out.
- A name or a note is refused if it has a tab or another control character in it, and the JSON refuses a direction mark too. The message says that such characters aren't allowed, even if the length is wrong as well.

### Entering a card
- Cards are numbered from 1, in one series for all launches.
- While a card is waiting, sending its form again with the same flyer and rocket leads to that card, even after a restart. Once it's decided, the same form makes a new card, as a post with no `form_id` always does.
- It's the same form after a row is added or a mistake is corrected, and another one when it's opened afresh. What's compared is the flyer and the rocket as they're read, so a blank row, or 1.90 for 1.9, is no change.
- A repeat under an `idempotency-key` has to be the very same entry. Flyers on one field may share an address, so keys should be random.
- One network address may try to enter 600 cards in any hour, by the form and the JSON together. A try that's refused for a mistake counts, and so does a repeat of a form. A restart clears that count.

### Cards and the desk
- A card waits, even if its rocket can't fly, until the officer decides it or a launch closes. Neither a waiting card nor an approval expires. To try again after a decision, the flyer enters a new card.
- The desk says that no cards are waiting only when none are. A later page that has run out of cards shows the oldest ones, as the first page does.
- No refusal on a page is a bare code.

### Launches
- Launches are numbered from 1, and may share a name. One stays open through restarts, midnight and a change of officer.
- A launch's class is one capital letter, and its coast is 0 to an hour. For no limit on the coast, leave it blank on the desk, or out of the JSON, where a null is refused.
- A stage's coast runs from the last burnout of any motor that lights below it, in any stage. A stage that lights early, or never, has no coast.
- The open launch's limits apply to every waiting card, whenever it was entered. Those reasons follow the others: first the class, and then each coast from the bottom up. A class or a coast exactly on its limit passes.
- A card that's decided while a launch is open belongs to it, and its page shows the limits as they were then. Any other card belongs to no launch.
- When the limits change, waiting cards keep their places in the queue.
- Only the limits themselves are compared with what a desk showed, so its change goes through if they were changed and then put back.
- A form for the limits that's sent back for a mistake counts as the page that it came from. The mistake is explained first, even if the limits have changed too.
- A post with only the class and the coast replaces the limits whatever they are, and so does the form that's sent back for a mistake in one.
- Closing a launch turns away even a card that came after the desk counted them. Those that it turns away are logged in order of number.

### The officer's login
- It lasts 24 hours, however much or little it's used.
- A replaced officer who gives their right password gets 403, and the login form with "You are no longer the officer." A wrong password gets the same answer whoever's name is given.
- A password is too weak if it's under 8 characters, is a very common one, or is only spaces. One with a control character, or over 4,096 bytes, is refused too.
- Officers' names that differ only in case are the same name.
- On data from before passwords could be replaced, the first start that gives an officer's password ends their logins, even if it's the same password.
