# Reviews

## 2027-01-07, of 9604cf6

### Bugs, worst first

**1. Retrying an entry with its `idempotency-key` doesn't get the card, unless the rocket is small.**
- Input: send this twice to `POST /api/cards`, from one address, with the same `idempotency-key`. Each `M` is `{"name": "C6-5", "impulse_mns": 8800, "burn_ms": 1900, "ejection": {"delay_ms": 5000}}`.

      {"flyer": "Ann", "rocket": {"name": "R", "stages": [
        {"motors": [M, M, M, M]}, {"ignition": "ejection_charge", "motors": [M, M, M, M]}]}}

- Right answer: the first card again. NOTES.md says that for a day, such a repeat "gets the first card and not a new one".
- What it did: 201, and then 409 `already_done`, "Fetch the current state instead", with no id. A flyer whose first reply was lost has no address to fetch, and can't list cards. The card waits on the desk, and sending it under a new key makes a second one.
- Three stages of three motors, and one cluster of nine, did the same. Two stages of three, three of two, and a cluster of eight got their cards.

**2. A later page of the desk says "No cards are waiting" while 50 are.**
- Input: enter 51 cards. On the desk, follow "More cards", and approve card 51. Then load that page of the desk again, as going back to it does.
- Right answer: the waiting cards, or words that say only that there are no more. Cards 1 to 50 are still waiting, and `/desk` lists them.
- What it did: "Waiting, oldest first. No cards are waiting." With a launch open, the same page also says "Closing will turn away 50 cards". With none open, nothing shows that any are waiting.

### For the owner to decide
I saw each of these, and all but the last are as NOTES.md or README.md says.
- **One approval can stop the limits from going down.** Open with class G, and approve a card of 80,001 mNs. A change to class F and a coast of 500 ms gets 409 `approved_over_limits`, and both limits stay. The ticket says that either limit may go down, and this is just when the wind would call for it. The officer has to close the launch, which turns away every waiting card. This is NOTES.md's open question.
- **An approval from outside the open launch still looks good.** Approve a class H card with no launch open, and then open one with class A. The card still prints as approved, with no reason, and says nothing of the launch or its limits.
- **An old desk can raise a limit unnoticed.** Two desks show class G. One lowers it to E, and the other then changes only the coast. The class is G again.
- **A charge that fires under thrust gets no warning.** In a cluster of a 2 s and a 1 s motor, each with a delay of 0, a charge fires a second before burnout. The card finds no reason not to fly, and only its timeline shows it.
- **One flyer can use up everyone's tries.** After 600 bad posts, a good card from that address got 429. And 600 of the largest cards took 115 MB of memory, which nothing caps.
- **After a crash, a data file that has been cut short is accepted.** I approved 20 cards, killed the server, and cut `state.1` to half of its contents. It started with 2 waiting cards, and only logged that it had dropped an incomplete line. After a clean stop, the same cut stops the start. This comes from the store library.

### What I tried, and found right
All of this was on the built server. There was no browser or spreadsheet, so I read the pages and logs as text.
- 5,000 random entries, decisions, openings, changes of limits, closings and kills, against a separate model. Classes, reasons, the day's log and all 97 launches' logs agreed.
- 150 races of an approval, lower limits and a closing, and one form sent 40 times, 8 at once.
- Odd numbers, names, notes, dates and launch numbers, repeated and unknown fields, and formulas in the log.
- A stranger at the officer's routes, posts from other sites, odd officers' names and passwords, a change of officer, and logging out.
- A second server on the same data, data reached through a link, data from before launches, and a misspelled time zone.
- 600 of the largest rockets. The desk, closing, each log and a restart took under half a second.

## 2027-01-07, a second review, of abdc2cf

The code is the same as above, and both of those bugs are still there. I found one more, and it's small.

### Bugs

**1. An officer who has been replaced is told only "shut_out".**
- Input: start with `OFFICER_NAME=rita` and her password. Stop, and start on the same data with `OFFICER_NAME=sam` and his. On the login page, give rita's name and her right password.
- Right answer: a refusal in words, such as that she's no longer the officer. Any club whose officers take turns can meet this. The project holds that "each refusal that a person can meet is explained in words" (src/main.tests), and mended a bare "too_many" as a bug.
- What it did: 403, and a page that says "Sorry, that didn't work" and then `shut_out`, with no login form. She is rightly kept out.

### For the owner to decide
- **The log marks some text that it needn't, and leaves some that it might.** The note `Ask Sam,@pad 3` is logged as `Ask Sam,'@pad 3`, with the ' inside it, where NOTES.md speaks only of one before it. Rockets named `July 4`, `MAR12` and `£5` get no ', though `$5` does. The CSV library's page says that a spreadsheet reads `MAR12` as a date, but I had none to try.
- **A card can have no name that anyone can see.** A flyer and a rocket that are each one zero-width space (U+200B) get a card, which can be approved, and both look blank on it and in the log. A plain space is refused.
- **Setting the machine's clock back changes a finished day's log.** With a simulated clock, I downloaded yesterday's log at 02:00, set the clock back 3 hours, approved a card and closed the launch. Yesterday's log gained two rows, and the launch closed before it opened. NOTES.md says that a downloaded log stays true.
- **A decided card can't be found again without its address.** The desk lists only waiting cards, and the log has no addresses. So the officer can't reprint a card for a flyer who has lost theirs.
- **A script's misnamed field can pass unnoticed.** Posting the desk's opening form with `max_coast_ms=1000`, the JSON's name for it, opens a launch with no limit on the coast. The form that changes limits refuses other fields. And `/log.csv?day=2027-01-01` gives today's log, under today's file name.
- **`/healthz` says ok while nothing can be saved.** With the data folder replaced under the running server, each new card got 503 and `/healthz` still got 200.

### What I tried, and found right
This was on the built server, but for the clock, which was simulated. There's still no browser or spreadsheet, so nobody has seen how a card prints, or what Back does to a form.
- The ticket's cases, and misshapen ignitions, ejections and limits in the JSON and the forms.
- 400 random rockets, built row by row from the form's own HTML, with markup and quotes in their names. Each was saved as typed, and its timeline, on the page and in the JSON, agreed with a separate model.
- 30 kills and stops while six flyers entered 9,239 cards, with unanswered forms sent again. No card was lost or doubled, and each approval that anyone had seen was in the log once.
- The log's day and time in 598 time zones, and with clock changes at midnight.
- Data written by the builds from before limits could change and from before passwords could, and going back to those builds. The older one refuses to start, and loses nothing.
- The data folder moved or replaced while in use, a data file that can't grow, a port in use, and a form cut off as it's sent.
- The settings for a TLS proxy, with forged addresses, hosts and origins. Damaged and expired logins, and logging in after 40 wrong guesses.
- A small rocket's `idempotency-key` sent 8 at once, after a kill, and after 23 h 55 min, and the officer's key sent by a stranger.
- One launch of 40,000 small cards, and one of 6,000 with 1,000 motors each. Changing limits, closing and each log took about 0.2 s at most, and a restart under 3 s.
