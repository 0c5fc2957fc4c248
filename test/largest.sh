#!/bin/sh
# Takes the largest rocket through every route of the built server, and across a kill.
set -e
export OFFICER_NAME=rita OFFICER_PASSWORD='a long password' TZ=UTC

start() {
  "$PROGRAM" >>server.log 2>&1 &
  server=$!
  curl -fs --retry 30 --retry-delay 1 --retry-connrefused "$URL/healthz" >/dev/null
}

restart() {
  kill -9 "$server"
  wait "$server" 2>/dev/null || true
  start
}

trap 'code=$?; kill "$server" 2>/dev/null || true; [ $code = 0 ] || tail server.log' EXIT

call() { route=$1; shift; curl -sS --fail-with-body -m 60 -b cookies -c cookies "$@" "$URL$route"; }

# Fails unless the input has the text $1 just $2 times.
has() {
  found=$(grep -oF -- "$1" | wc -l)
  [ "$found" -eq "$2" ] || { echo "expected '$1' $2 times, and found it $found times"; exit 1; }
}

# Prints $1 copies of $2, with $3 between them.
repeat() { yes "$2" | head -n "$1" | tr '\n' ' ' | sed "s/ \$//; s/ /$3/g"; }

# Ten stages of 100 motors, with the longest times and names, add up to the very end of class Z.
name=$(repeat 24 '\ud83d\ude80' '')
motor='{"name":"'$name'","impulse_mns":83886080,"burn_ms":3600000,"ejection":{"delay_ms":3600000}}'
motors='"motors":['$(repeat 100 "$motor" ,)']'
upper=$(repeat 9 '{"ignition":"ejection_charge",'"$motors"'}' ,)
printf '%s' '{"flyer":"Ann","rocket":{"name":"Big","stages":[{'"$motors"'},'"$upper"']}}' >rocket.json

name=$(repeat 24 %F0%9F%9A%80 '')
{
  printf 'flyer=Bo&rocket=Big'
  for stage in 0 1 2 3 4 5 6 7 8 9; do
    [ $stage = 0 ] || printf '&lighter=timer&stage_delay=3599.999'
    repeat 100 "&stage=$stage&name=$name&impulse=83886080&burn=3600.000&delay=3600.000" ''
  done
} >rocket.form

start
first_day=$(date +%F)
call /draft --data-binary @rocket.form | has 'name="impulse"' 1001
call /cards -L --data-binary @rocket.form | has ', before stage ' 9

# Sent twice with a form's id, it makes one card more.
form_id=$(call / | sed -n 's/.*name="form_id" value="\([^"]*\)".*/\1/p')
for _ in 1 2; do call /cards -L -d "form_id=$form_id" --data-binary @rocket.form; done | has '<h1>Flight card 2:' 2

call /login -d name=rita --data-urlencode "password=$OFFICER_PASSWORD"

for key in $(seq 50); do
  call /api/cards -H "idempotency-key: $key" --json @rocket.json >card.json
  sed 's/^{"id":"\([0-9a-f]*\)".*/\1\n/' card.json >>ids
done
has '"class":"Z"' 1 <card.json

# The desk has 50 cards to a page, so follow its links.
next=/desk
while [ -n "$next" ]; do
  call "$next" | tee -a desk.html >page.html
  next=$(grep -o "/desk?from=[^']*" page.html || true)
done
has '/cards/' 52 <desk.html

for id in $(cat ids); do call "/api/cards/$id/approve" -X POST | has '"status":"approved"' 1; done

restart
call "/api/cards/$id" | tee card.json | has '"at_ms"' 2020
call /api/cards -H "idempotency-key: $key" --json @rocket.json | cmp - card.json
call "/cards/$id" | has 'burns out' 1010

# A name that's known needs no password, and its login lasts.
unset OFFICER_PASSWORD

# Together these cards are larger than one request's memory. A restart clears the hourly limit.
at_once='--parallel --parallel-immediate --parallel-max 8 --no-progress-meter'
restart
for _ in 1 2 3; do
  call '/cards?n=[1-600]' $at_once --data-binary @rocket.form -w 'url=%{redirect_url}/turn-away\n' >urls
  curl -sS --fail --fail-early $at_once -m 60 -b cookies -d note= --config urls
  restart
done

# The run may have crossed midnight.
for day in $(printf '%s\n' "$first_day" "$(date +%F)" | uniq); do call "/log.csv?date=$day"; done >log.csv
has approved 50 <log.csv
has 'turned away' 1800 <log.csv

# A launch closes on more cards than the store would let one change rewrite.
launch='{"name":"'$(repeat 100 '\ud83d\ude80' '')'","max_class":"A","max_coast_ms":0}'
call /api/launches --json "$launch" | has '"number":1,' 1
call '/cards?n=[1-600]' $at_once --data-binary @rocket.form
call /api/launches/1/close -X POST | has '"turned_away":602}' 1
restart
call /desk | has 'No cards are waiting' 1
call '/log.csv?launch=1' | has 'limit of class A' 602

# The limits go below every card that the launch has approved.
call /api/launches --json '{"name":"Windy","max_class":"Z"}' | has '"number":2,' 1
call '/api/cards?n=[1-100]' $at_once --json @rocket.json -o 'approved-#1.json'
sed -s 's|^{"id":"\([0-9a-f]*\)".*|url='"$URL"'/cards/\1/approve\n|' approved-*.json >urls
curl -sS --fail --fail-early $at_once -m 60 -b cookies -d '' --config urls
call /api/launches/2/limits --json '{"max_class":"Y","max_coast_ms":3600000}' | has '"Y","max_coast_ms":3600000,' 1
restart
call /desk | has 'a coast of up to 3600 s' 1
call /launches/2/limits -L -d 'max_class=Z&max_coast=' | has 'any coast' 1
call '/log.csv?launch=2' | has approved 100

kill "$server"
wait "$server"
