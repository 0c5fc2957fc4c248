# Notes

## Open questions
- Should a repeat under an `idempotency-key` be let past the limit of 600 tries an hour? Rule 17 has no exception, but the limit counts every try, and no ticket has changed it. So for now a repeat from an address that's over the limit gets 429, and gets its card once the address may try again.

## Rules that must always hold
1. My rocket's class comes from the sum of all its motors. A ends at 2,500 mNs, each later letter doubles the limit, and a sum exactly on a limit takes the lower letter.
2. A cluster burns out when its longest-burning motor does.
3. If an upper stage would ignite before any motor below it has burned out, the card says that the rocket can't fly.
4. A card is never marked approved while it lists a reason not to fly.
5. Only the officer decides a card, and neither the design nor the decision changes afterward.
6. A card or a decision that was acknowledged is never lost, and each decision is in its day's log once.
7. Only the officer who was last named can log in, and only with the password last accepted for that name.
8. One form, sent any number of times unchanged, never has two cards waiting.
9. Sending a form never leads to a card that another form made, or to one with a different flyer or rocket.
10. While a launch is open, a card is approved only if it's within that launch's limits at that moment.
11. Opening or closing a launch, or changing its limits, never changes a decided card or its reasons.
12. Even in a crash, a launch either closes with every waiting card turned away, or stays open and turns none away.
13. Only the officer opens, closes or lists launches, or downloads their logs. At most one is open, and one that's closed is never reopened.
14. Only the officer changes a launch's limits, and only while it's open. Its number, name and opening time never change.
15. Changing the limits never approves a card or turns one away, and a change that's refused changes nothing.
16. A change from the desk's form never replaces limits other than those that its page showed.
17. For a day, repeating an entry under its `idempotency-key`, from its address, gets the first card, whatever the rocket's size.

## Other rules
- Any sum up to 2,500 mNs is class A. There's no 1/2A or 1/4A.
- A stage may light at the very instant of the last burnout below it.
- All of a stage's motors light together.
- A stage that nothing lights is a reason not to fly. It's left off the timeline, and so is a stage that waits on its burnout or its charge. A timer still lights a stage above it.
- A charge that fires under thrust is not, in itself, a reason not to fly, and nor is a late ignition or a high class that's over no launch's limit. The officer judges them. A charge that lights the next stage early is still a reason.
- While a launch is open, every waiting card is checked against its present limits, whenever it was entered. Those reasons follow the others: first the class, and then each coast from the bottom up. A class or a coast exactly on its limit passes.
- A stage's coast runs from the last burnout of any motor that lights below it to its own ignition. A stage that lights early, or never, has no coast.
- A card that's decided while a launch is open belongs to it, and keeps the reasons that it had then. Its page shows the limits as they were then. Any other card belongs to no launch.
- Launches are numbered from 1, and may share a name. One stays open through restarts, midnight and a change of officer.
- A launch's name follows the rules for a rocket's. Its class is one capital letter, and its coast is 0 to an hour. For no limit on the coast, leave it blank on the desk, or out of the JSON, where a null is refused.
- A change replaces both limits, each given as when opening. Waiting cards keep their places in the queue.
- Only the limits themselves are compared with what a desk showed, so its change goes through if they were changed and then put back.
- A form that's sent back for a mistake counts as the page that it came from. The mistake is explained first, even if the limits have changed too.
- A post with only the class and the coast, as from a desk that was loaded before its form recorded what it showed, replaces the limits whatever they are. So does the form that's sent back for a mistake in one.
- Closing a launch turns away every card that's waiting at that moment, even one that came after the desk counted them. They're logged in order of number.
- A decision is final, so a log that was downloaded stays true. To try again, the flyer enters a new card.
- A card doesn't expire with the date. An approved card stays approved, and a waiting one stays on the desk until it's decided or a launch closes.
- The desk says that no cards are waiting only when none are. A later page that has run out of cards shows the oldest ones, as the first page does.
- A rocket that can't fly still gets a card, which waits until the officer turns it away.
- A design is refused, with no card, if its sum is past class Z, or it has over 10 stages, over 100 motors in a stage, or a time of over an hour.
- Names are one line of up to 100 characters, or 24 for a motor. The officer's note may have 500. The pages drop direction marks from these (U+061C, U+200E, U+200F, U+202A to U+202E and U+2066 to U+2069), and then the spaces around them, before counting. A note or a motor's name with nothing left is left out.
- A name or a note is refused if it has a tab or another control character in it, and the JSON refuses a direction mark too. The message says that such characters aren't allowed, even if the length is wrong as well.
- Anyone who has a card's address can read it. The address can't be guessed, and only the officer can list cards.
- A card tells its reader nothing of any other, except that its number shows how many came before it.
- While a card is waiting, sending its form again with the same flyer and rocket leads to that card, even after a restart. Once it's decided, the same form makes a new card.
- It's the same form after a row is added or a mistake is corrected, and another one when it's opened afresh. What's compared is the flyer and the rocket as they're read, so a blank row, or 1.90 for 1.9, is no change.
- A post with no `form_id`, as from a page that was opened before forms had one, always makes a new card.
- A repeat under an `idempotency-key` shows the card as it now is, with any decision or new reasons, whatever its size. It has to be the very same entry. Flyers on one field may share an address, so keys should be random.
- Cards are numbered from 1, and the numbers carry on from one launch to the next.
- A card is in the log of the day that it was decided, and in its launch's log if it has one. A waiting card is in no log.
- In the log, text that a spreadsheet would run or turn into a number has a ' before it.
- The service is for the club's own network, whose users are trusted not to flood it.
- One network address may try to enter 600 cards in any hour, by the form and the JSON together. A try that's refused for a mistake counts too, and so does a repeat, of a form or under a key. A restart clears that count.
- No refusal on a page is a bare code.
- A replaced officer who gives their right password gets 403, and the login form with "You are no longer the officer." A wrong password gets the same answer whoever's name is given.
- The officer's login lasts 24 hours, however much or little it's used.
- A password is too weak if it's under 8 characters, is a very common one, or is only spaces. One with a control character, or over 4,096 bytes, is refused too.
- Officers' names that differ only in case are the same name.
- On data from before passwords could be replaced, the first start that gives an officer's password ends their logins, even if it's the same password.
