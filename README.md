# Rocket cluster staging check

This is an HTTP service for a hobby rocketry club's launch, where the range safety officer has to check every cluster and multistage rocket before it flies. A flyer enters a rocket's stages and motors, and gets a printable flight card. The card has the rocket's class, a timeline of every ignition and burnout, and any reason that it can't fly. The officer approves each card or turns it away, and downloads a log for the club's records.

## Running a launch day

Build the server with `stet build`, and start `tmp/main` with the officer's name and password in its [settings](#settings). Flyers use http://127.0.0.1:8080/, and need no account. The officer logs in at http://127.0.0.1:8080/desk.

1. **The officer opens a launch** on the desk, with the highest class and the longest coast that the field allows. A coast is the time from the last burnout below a stage to its ignition.
2. **Each flyer enters a rocket,** and lands on its card. Anyone who has a card's address can read it, but the address can't be guessed, and only the officer can list cards.
3. **The officer decides each card,** by following its link from the desk. A card that lists a reason not to fly can only be turned away. Any other is for the officer to judge, and the decision is final.
4. **If the wind changes, so can the limits.** Waiting cards are checked against the new ones. A card that's already approved stays approved, even if the limits go below it, and shows those that it was approved under.
5. **The officer closes the launch,** which turns away every card that's still waiting.
6. **The officer downloads the log** of the launch or of the day, as CSV. The desk lists the launches, each with a link to its log.

### An example

This runs a whole launch through the JSON API, on a new and empty folder of data. Run it from the top of the project. It needs curl 7.82 or later.

```sh
stet build
DATA=$(mktemp -d) OFFICER_NAME=rita OFFICER_PASSWORD='a long password' tmp/main >tmp/server.log 2>&1 &
server=$! site=http://127.0.0.1:8080
curl -s --retry 10 --retry-delay 1 --retry-connrefused -o /dev/null $site/healthz

# The officer logs in, and opens launch 1.
curl -s -c tmp/cookies $site/login -d name=rita -d 'password=a long password'
curl -s -b tmp/cookies $site/api/launches -w '\n' \
  --json '{"name": "Spring", "max_class": "G", "max_coast_ms": 2000}'

# Ann enters a rocket of two stages. The reply begins with her card's id.
id=$(curl -s $site/api/cards --json '{"flyer": "Ann", "rocket": {"name": "Comanche", "stages": [
  {"motors": [{"name": "D12-0", "impulse_mns": 16800, "burn_ms": 1650, "ejection": {"delay_ms": 0}}]},
  {"ignition": "ejection_charge",
   "motors": [{"impulse_mns": 8800, "burn_ms": 1900, "ejection": {"delay_ms": 7000}}]}]}}' |
  cut -d '"' -f 4)
curl -s $site/cards/$id -o tmp/card.html

# The officer approves it, lowers the limits, closes the launch and downloads its log.
curl -s -b tmp/cookies -X POST $site/api/cards/$id/approve -w '\n'
curl -s -b tmp/cookies $site/api/launches/1/limits -w '\n' --json '{"max_class": "F", "max_coast_ms": 1000}'
curl -s -b tmp/cookies -X POST $site/api/launches/1/close -w '\n'
curl -s -b tmp/cookies "$site/log.csv?launch=1"
kill $server
```

Ann's printable card is then in tmp/card.html. The log comes last, and looks like this, but for the time:

    card,decided_at,flyer,rocket,stages,motors,total_impulse_mns,class,decision,officer,reasons,note,launch
    1,2027-03-01 09:00 UTC,Ann,Comanche,2,2,25600,E,approved,rita,,,Spring

## Settings

The server reads these from its environment.

| Setting | Meaning |
|-|-|
| `OFFICER_NAME` | This is required. Naming an officer shuts out every other. |
| `OFFICER_PASSWORD` | This becomes the officer's only password, and if it differs from their last, their logins end. Leave it unset or empty to keep a known officer's password. A weak one stops the start, and changes nothing. |
| `TZ` | The club's time zone, such as `America/Denver`, says when a day's log ends. The default is the machine's. |
| `DATA` | The data is kept in this folder. The default is `data`. |
| `HOST`, `PORT` | The server listens here. The defaults are 127.0.0.1 and 8080. |
| `STET_BEHIND_PROXY`, `HOSTS` | To serve other machines, put a TLS proxy in front, and set these to `https` and the site's name. |

## The JSON API

Anyone may use the first three routes, and the others need the officer's login.

| Route | What it does |
|-|-|
| `POST /api/cards` | It enters a card. To retry safely, send a random `idempotency-key` header. For a day, a repeat from the same address gets 201 and the first card, as it now is. |
| `GET /api/cards/ID` | It returns the card. One that was decided while a launch was open has that launch's number as `launch`. |
| `GET /api/launch` | It returns the open launch, or 404 if none is open. |
| `POST /api/cards/ID/approve` | It approves the card, or gets 409 with the error `cannot_fly` or `already_decided`. |
| `POST /api/cards/ID/turn-away` | It turns the card away, or gets 409 `already_decided`. Send `{}` or `{"note": "A fin is loose."}`. |
| `POST /api/launches` | It opens a launch, or gets 409 `launch_open`. Leave out `max_coast_ms` for no limit on the coast. The reply adds `number` and `opened_at`. |
| `POST /api/launches/N/limits` | It replaces both limits, so leaving out `max_coast_ms` lifts that one. The reply is the launch as it now is, or 409 `launch_closed`. |
| `POST /api/launches/N/close` | It closes the launch, or gets 409 `launch_closed`. The reply adds `closed_at`, and `turned_away`, which counts the cards that were waiting. |
| `GET /log.csv` | It returns today's log, whose last column names each card's launch. Add `?date=2027-03-01` for another day's, or `?launch=1` for a launch's. Asking for both gets 400. |

The JSON replaces the limits whatever they are. On the desk, a change gets 409 if they're no longer those that its page showed, and the form comes back with the present ones. Asking for exactly the present limits is always fine.

A rocket's stages go from the bottom up. A motor's `ejection` is `{"delay_ms": N}`, counted from its own burnout, or `"plugged"`. Each upper stage says how it's lit:

| An upper stage's `ignition` | It lights |
|-|-|
| `"ejection_charge"` | when the first charge in the stage below fires, and never if all of those motors are plugged |
| `{"timer_ms": N}` | N ms after liftoff, even if the stage below never lights |
| `{"after_burnout_ms": N}` | N ms after the stage below burns out |

## Limits to know about

- The service is for the club's own network, whose users are trusted not to flood it. One flyer can use up the hourly tries of everyone at the same address, and nothing caps the memory that cards take.
- The desk can't find a card once it's decided, so a flyer must keep its address.
- A card that was approved outside the open launch still prints as approved, whatever that launch's limits.
- An ejection charge that fires while a motor is still burning gets no warning, unless it lights the next stage early. It shows only on the timeline.
- Setting the machine's clock back can add rows to a finished day's log. Otherwise that log stays as it was downloaded.
- `/healthz` doesn't show whether saving works. After a crash, a data file that was cut short is accepted, without the cards and decisions that were cut off.
- The form that opens a launch, the form that turns a card away and `/log.csv` ignore a field that's misnamed.
- A name that has only invisible characters may be accepted.
- The log puts a ' before text that a spreadsheet would run or turn into a number. The ' can also fall inside a text, and it isn't put before one such as `MAR12`, which a spreadsheet may read as a date.

NOTES.md has the rest of the rules.

## What's proved, and what's only tested

`stet prove` checks the proofs, and `stet test --scripts` runs the tests. What's proved about a rocket holds for every rocket. A rule on how the data may change holds even for a route that's added later, and is also checked as each change is made. Where a sentence says what one action does, such as entering a card, the proof covers the code behind it, and the routes that call that code are only tested. The proofs take the store library's word for how it keeps the data.

### The card is right about the rocket

These are proved:
- The class is the letter whose range holds the sum of all the motors' impulse, and a sum on a limit takes the lower letter.
- Each stage lights as the table above says, and burns out with its longest-burning motor.
- The staging check finds no reason not to fly exactly when every stage lights, and none does before the burnout of any motor below it.
- Each reason has the right stages and times. There's one for every stage that lights early, and for every stage that needs a charge from plugged motors.
- A rocket passes a launch's limits exactly when neither its class nor any coast is over them. Everything that's over gets a reason, with the right class, or stage and times.
- For the stages that light, the timeline has every ignition, burnout and ejection charge once, at its true time from liftoff, in order of time, and has nothing else. A lone motor's burnout may be given as just its stage's.

Reading the forms and the JSON is only tested, including how direction marks are dropped. So are the wording, what goes where on the pages and in the JSON, the order of a card's reasons and of events at one instant, and that no refusal on a page is a bare code.

### An approval can be trusted

These are proved:
- No change can approve a card that fails the staging check, or is over the open launch's limits at that moment.
- Only someone with the officer's role decides a card, or opens, changes or closes a launch.
- The officer can approve a waiting card that has no reason, and can turn any waiting card away. Their choice is what's saved.
- A card is decided at most once, and that's final. A decision records when it was made, and any launch that was open, with its limits then. Later limits never change a decided card's reasons.

Logins are only tested. That covers who has the officer's role, which password is theirs, logging in, the end of a login after 24 hours, which routes need one, and the officer's name on a decision.

### A card isn't lost or doubled

These are proved:
- Entering a card saves the flyer and the rocket that were given, under a new id. No change removes a card, or alters its flyer or rocket.
- One form never has two waiting cards with the same flyer and rocket.
- Sending a form leads to a waiting card from that form, with that flyer and rocket. If there was one already, no card changes. Otherwise, or if the form has no id, just one card is added.

It's only tested that acknowledged cards and decisions survive crashes, power cuts and a full disk, and that data from earlier builds still opens. So are the cards' numbers, the desk's queue and its pages, and the limit of 600 tries an hour. So is that a form keeps its id and a fresh one has another, and that a repeat under a key gets the first card, even if an earlier build saved the key.

### A launch does what the officer asked

These are proved:
- A launch opens exactly when none is open, with the name and limits that were given.
- Its limits can change only while it's open, and changing them decides no card.
- A change of limits succeeds exactly when that launch is open, whatever it has approved. One that says which limits were shown also needs the present limits to be those, or the ones that it asks for. It saves the limits that were given, and if it's refused, it leaves the launch as it was.
- Only the open launch can be closed. That turns away every waiting card at once, in that launch and with the closing note.
- Neither opening nor closing changes an earlier decision.

It's only tested that a crash can't leave a launch half closed or its limits half changed, and that the desk's form has the present limits and sends back those that its page showed. So are the list of launches, and the count of cards that closing turns away.

### The log is complete

These are proved:
- A day's log has all the decisions between the day's start and its end and no others, in order of time.
- When a launch's log is found, it has all of that launch's decisions and no others.

It's only tested that a day starts and ends at the club's midnights, that every launch's log is found and is in order, that a log has each card just once, and that each cell is right.

### A card is private

It's proved that adding, changing or removing one card makes no difference to what anyone reads at another card's address, as a page or as JSON. This says nothing of timing, and a card's number does show how many came before it.

It's only tested that cards' ids look random, and that no other route gives a flyer anything from another's card.
