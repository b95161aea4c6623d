#!/bin/bash
# Checks the built server: confirmed work survives a kill, SIGTERM stops it cleanly, and an earlier
# version's data still loads.
# The test runner sets PROGRAM and PORT.
set -e
trap 'kill "$pid" 2> /dev/null || true' EXIT

export TOKENS=ana:ana-0123456789abcdef

connect() { exec 3<> "/dev/tcp/127.0.0.1/$PORT"; }

start_server() {
  "$PROGRAM" --listen "127.0.0.1:$PORT" --data data &
  pid=$!
  for _ in $(seq 300); do
    (connect) 2> /dev/null && break
    sleep 0.1
  done
  connect
  expect_reply 'LOGIN ana-0123456789abcdef' 'OK hello ana'
}

kill_server() {
  kill -9 "$pid"
  wait "$pid" 2> /dev/null || true
}

stop_server() {
  kill "$pid"
  wait "$pid" || { echo "it didn't exit cleanly on SIGTERM"; exit 1; }
}

# Sends the request $1, and exits with an error unless the whole reply matches the pattern $2.
expect_reply() {
  printf '%s\n' "$1" >&3
  reply=
  while read -r -t 30 line <&3; do
    reply+=$line
    case $line in OK* | ERR*) break ;; esac
    reply+=$'\n'
  done
  [[ $reply == $2 ]] || { echo "$1 gave: $reply"; exit 1; }
}

start_server
expect_reply 'IMPORT E1 BOLT 100 2026-01-10 2027-07-10' 'OK imported'
expect_reply 'RECIPE LAMP 2026-01-01 BOLT 4' 'OK added'
expect_reply 'OPEN S1 2026-06-01' 'OK draft'
expect_reply 'BATCH S1 LAMP 2026-03-01 10' 'OK draft'
expect_reply 'MATCH S1' '*OK ready code=*'
expect_reply "SEAL S1 ${reply##*=}" '*OK sealed'

kill_server
start_server
expect_reply 'ENTRY E1' '*arrived=100 exported=40 scrapped=0 remaining=60?OK end'
expect_reply 'SHOW S1' 'DECLARATION S1 *TOTAL E1 BOLT exported=40 scrapped=0?OK sealed'

stop_server

# The last version without clearances saved this, after sealing S1 of `lamp_factory` in
# src/desk.tests. The replies to SHOW and ENTRIES are the ones that it gave.
rm -r data
tar -xzf "$(dirname "$0")/data/before-clearances.tar.gz"
e1='ENTRY E1 BOLT date=2026-01-10 deadline=2026-06-10 arrived=100 exported=40 scrapped=0 remaining=60'
e2='ENTRY E2 WIRE date=2026-01-10 deadline=2026-06-20 arrived=100 exported=12.5 scrapped=0.5 remaining=87'
e3='ENTRY E3 BOLT date=2026-02-01 deadline=2027-02-01 arrived=50 exported=0 scrapped=0 remaining=50'
declared='DECLARED S1 date=2026-06-01 exported=40 scrapped=0'

start_server
expect_reply 'SHOW S1' 'DECLARATION S1 sealed=2027-01-07T20:22:13.999Z by=ana
SHIPMENT S1 export=2026-06-01
BATCH LAMP 2026-03-01 units=10 recipe=2026-01-01
NEED BOLT used=40 scrap=0
DRAW E1 date=2026-01-10 exported=40 scrapped=0
NEED WIRE used=12.5 scrap=0.5
DRAW E2 date=2026-01-10 exported=12.5 scrapped=0.5
TOTAL E1 BOLT exported=40 scrapped=0
TOTAL E2 WIRE exported=12.5 scrapped=0.5
OK sealed'
expect_reply 'ENTRIES' "$e1?$e2?$e3?OK end"
expect_reply 'LEDGER E1' "$e1?$declared?OK end"
expect_reply 'LEDGER E3' "$e3?OK end"
expect_reply 'VOID E1' 'ERR drawn a declaration draws on E1'
expect_reply 'CLEAR D1 duty_paid 2026-06-11 E1 60' '*OK cleared'

kill_server
start_server
cleared='CLEARED D1 kind=duty_paid date=2026-06-11 quantity=60 late=1'
expect_reply 'LEDGER E1' "$e1 paid=60 open=0?$declared?$cleared?OK end"

# An amendment has to fit the declarations that the earlier version sealed too.
expect_reply 'AMEND E2 90.5 2026-03-02 2026-06-30' 'ERR dates S1 draws on E2 *'
expect_reply 'AMEND E2 90.5 2026-03-01 2026-06-30' '*OK amended'

kill_server
start_server
expect_reply 'ENTRY E2' '* date=2026-03-01 deadline=2026-06-30 arrived=90.5 * remaining=77.5?OK end'
stop_server

# An earlier version saved this, with a Braille blank as the note of D1's reversal and of the
# shortages in S1, which is sealed, and S2, which isn't.
rm -r data
tar -xzf "$(dirname "$0")/data/blank-notes.tar.gz"
blank=$'\xe2\xa0\x80'

start_server
expect_reply 'CLEARANCE D1' "*REVERSED by=ana note=$blank?OK reversed"
expect_reply 'SHOW S1' "* by=ana note=$blank?OK sealed"
expect_reply 'MATCH S2' '*OK ready code=*'
expect_reply "SEAL S2 ${reply##*=}" "* by=ana note=$blank?OK sealed"
stop_server
