# Rocket cluster staging check

An HTTP service for a hobby rocketry club's launch. A flyer enters a rocket's stages and motors, and gets a printable flight card with its class, a timeline of every ignition and burnout, and any reason that it can't fly. The range safety officer opens a launch with the field's limits, changes them as the wind does, approves or turns away each card, closes the launch, and downloads its log or the day's as CSV.

It's for the club's own network, whose users are trusted not to flood it. Flyers have no accounts, one of them can use up the tries of everyone at the same address, and nothing caps the memory that cards take.

## Running it

    stet build
    OFFICER_NAME=rita OFFICER_PASSWORD='a long password' TZ=America/Denver tmp/main

Flyers start at http://127.0.0.1:8080/, and need no account. The officer logs in at http://127.0.0.1:8080/desk.

| Setting | Meaning |
|-|-|
| `OFFICER_NAME`, `OFFICER_PASSWORD` | The officer's login. Naming an officer shuts out every other. The password becomes their only one, and if it differs from their last, their logins end. Leave it unset or empty to keep a known name's password. A weak one stops the start, and changes nothing |
| `TZ` | The club's time zone, which says when a day's log ends. The default is the machine's |
| `DATA` | The folder for the data, by default `data` |
| `HOST`, `PORT` | Where it listens, by default 127.0.0.1 and 8080 |
| `STET_BEHIND_PROXY`, `HOSTS` | To serve other machines, put a TLS proxy in front, and set these to `https` and the site's name |

## The JSON API

    curl 127.0.0.1:8080/api/cards --json '{"flyer": "Ann", "rocket": {"name": "Comanche", "stages": [
      {"motors": [{"name": "D12-0", "impulse_mns": 16800, "burn_ms": 1650, "ejection": {"delay_ms": 0}}]},
      {"ignition": "ejection_charge",
       "motors": [{"impulse_mns": 8800, "burn_ms": 1900, "ejection": {"delay_ms": 7000}}]}]}}'

Put the reply's `id` in `$ID`. The printable card is at `/cards/$ID`.

    curl 127.0.0.1:8080/api/cards/$ID
    curl -c tmp/cookies 127.0.0.1:8080/login -d name=rita -d 'password=a long password'
    curl -b tmp/cookies -X POST 127.0.0.1:8080/api/cards/$ID/approve
    curl -b tmp/cookies 127.0.0.1:8080/log.csv

- To retry an entry safely, send it with a random `idempotency-key` header. For a day, a repeat from the same address gets 201 and the first card, as it now is.
- `POST /api/cards/$ID/turn-away` takes `{}` or `{"note": "A fin is loose."}`. A decision gets 409 with the error `cannot_fly` or `already_decided` if it isn't allowed.
- `/log.csv?date=2027-03-01` is another day's log.
- Stages go from the bottom up. A motor's `ejection` is `{"delay_ms": N}`, from its own burnout, or `"plugged"`.

| An upper stage's `ignition` | It lights |
|-|-|
| `"ejection_charge"` | when the first charge in the stage below fires, and never if all of those motors are plugged |
| `{"timer_ms": N}` | N ms after liftoff, even if the stage below never lights |
| `{"after_burnout_ms": N}` | N ms after the stage below burns out |

## Launches

The officer opens a launch, changes its limits and closes it on the desk, or like this:

    curl -b tmp/cookies 127.0.0.1:8080/api/launches --json '{"name": "Spring", "max_class": "G", "max_coast_ms": 2000}'
    curl 127.0.0.1:8080/api/launch
    curl -b tmp/cookies 127.0.0.1:8080/api/launches/1/limits --json '{"max_class": "F", "max_coast_ms": 1000}'
    curl -b tmp/cookies -X POST 127.0.0.1:8080/api/launches/1/close
    curl -b tmp/cookies '127.0.0.1:8080/log.csv?launch=1'

- Leave out `max_coast_ms` for no limit. The reply adds `number` and `opened_at`. Opening another gets 409 `launch_open`, and `/api/launch` gets 404 if none is open.
- While a launch is open, a waiting card that's over its limits can't fly. A card that's decided then has the launch's number as `launch` in its JSON, and its name in the log's last column.
- A change replaces both limits, so leaving out `max_coast_ms` lifts that one. The reply is the launch as it now is. Waiting cards are checked against the new limits, and decided cards stay as they were. A closed launch gets 409 `launch_closed`.
- The JSON replaces the limits whatever they are. On the desk, a change gets 409 if they're no longer those that its page showed, and the form comes back with the present ones. Asking for exactly the present limits is always fine.
- Either limit may go below a card that's already approved. That card stays approved, and shows the limits that it was approved under.
- Closing turns away every waiting card. The reply adds `closed_at`, and `turned_away`, which counts them. Closing it again gets 409 `launch_closed`.
- The desk lists the launches, each with a link to its log. A log is for a `launch` or a `date`, and asking for both gets 400.

## What's proved, and what's tested

Proved, for every rocket:
- The class is the letter whose range holds the sum of all the motors' impulse, and a sum on a limit takes the lower letter.
- Each stage lights as the table above says, and burns out with its longest-burning motor.
- The staging check finds no reason not to fly exactly when every stage lights, and none does before the burnout of any motor below it.
- Each reason has the right stages and times. There's one for every stage that lights early, and for every stage that needs a charge from plugged motors.
- A rocket passes a launch's limits exactly when neither its class nor any coast is over them. A coast runs from the last burnout below a stage to its ignition. Everything that's over gets a reason, with the right class, or stage and times.
- For the stages that light, the timeline has every ignition, burnout and ejection charge once, at its true time from liftoff, in order of time, and has nothing else. A lone motor's burnout may be given as just its stage's.

Proved for every change to the data, even by a route that's added later, and also checked as each change is made:
- A card can't be approved if it fails the staging check, or is over the open launch's limits at that moment.
- A decision records when it was made, and any launch that was open, with its limits then. Later limits never change a decided card's reasons.
- A card is never removed, and its flyer and rocket never change. It's decided at most once, and that's final.
- One form never has two waiting cards with the same flyer and rocket.
- A launch's limits can change only while it's open, and changing them decides no card.
- Closing a launch decides every waiting card at once.
- Only someone with the officer's role decides a card, or opens, changes or closes a launch.

Proved of the code behind each action, though the routes that call it are only tested:
- Entering a card saves the flyer and the rocket that were given, under a new id.
- Sending a form leads to a waiting card from that form, with that flyer and rocket. If there was one already, no card changes. Otherwise, or if the form has no id, just one card is added.
- A waiting card with no reason can be approved, any waiting card can be turned away, and the officer's choice is what's saved.
- A launch opens exactly when none is open, with the name and limits that were given. Only the open one can be closed.
- A change of limits succeeds exactly when that launch is open, whatever it has approved. One that says which limits were shown also needs the present limits to be those, or the ones that it asks for. Either saves the limits that were given, and one that's refused leaves the launch as it was.
- Closing turns away every waiting card, in that launch and with the closing note. Neither opening nor closing changes an earlier decision.
- When a launch's log is found, it has all of that launch's decisions and no others. That every launch's log is found, and is in order, is only tested.
- A day's log has all the decisions between the day's start and its end and no others, in order of time. That those are the club's midnights is only tested.
- Adding, changing or removing one card makes no difference to what anyone reads at another card's address, as a page or as JSON. This says nothing of timing, and a card's number does show how many came before it.

The proofs take the store library's word for how it keeps the data. These are only tested:
- **Reading and showing:** reading the forms and the JSON, dropping direction marks, the wording, that no refusal on a page is a bare code, and what goes where on the pages, in the JSON and in the log. So is the order of a card's reasons, and of events at one instant.
- **Crashes:** that acknowledged cards and decisions survive crashes, power cuts and a full disk, and that a crash can't leave a launch half closed or its limits half changed.
- **Logins:** who has the officer's role, which password is theirs, logging in, the end of a login after 24 hours, and which routes need one.
- **Privacy:** that cards' ids look random, and that no other route gives a flyer anything from another's card.
- **Entering:** that a form keeps its id and a fresh one has another, that a repeat under a key gets the first card, the cards' numbers, and the limit of 600 tries an hour.
- **The desk and the logs:** the queue and its pages, the list of launches, that the form has the present limits and sends back those that its page showed, the count of cards that closing turns away, the officer's name on a decision, and that a log has each card just once.
- **Old data:** that data from before launches still opens, and that a repeat gets its card when an earlier build kept the whole reply.
