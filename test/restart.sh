#!/bin/bash
# Checks the built server: confirmed work survives a kill, and SIGTERM stops it cleanly.
# The test runner sets PROGRAM and PORT.
set -e
trap 'kill "$pid" 2> /dev/null || true' EXIT

export TOKENS=ana:ana-0123456789abcdef

connect() { exec 3<> "/dev/tcp/127.0.0.1/$PORT"; }

start_server() {
  "$PROGRAM" --listen "127.0.0.1:$PORT" --data data &
  pid=$!
  for _ in $(seq 300); do
    (connect) 2> /dev/null && break
    sleep 0.1
  done
  connect
  expect_reply 'LOGIN ana-0123456789abcdef' 'OK hello ana'
}

# Sends the request $1, and exits with an error unless the whole reply matches the pattern $2.
expect_reply() {
  printf '%s\n' "$1" >&3
  reply=
  while read -r -t 30 line <&3; do
    reply+=$line
    case $line in OK* | ERR*) break ;; esac
    reply+=$'\n'
  done
  [[ $reply == $2 ]] || { echo "$1 gave: $reply"; exit 1; }
}

start_server
expect_reply 'IMPORT E1 BOLT 100 2026-01-10 2027-07-10' 'OK imported'
expect_reply 'RECIPE LAMP 2026-01-01 BOLT 4' 'OK added'
expect_reply 'OPEN S1 2026-06-01' 'OK draft'
expect_reply 'BATCH S1 LAMP 2026-03-01 10' 'OK draft'
expect_reply 'MATCH S1' '*OK ready code=*'
expect_reply "SEAL S1 ${reply##*=}" '*OK sealed'

kill -9 "$pid"
wait "$pid" 2> /dev/null || true
start_server
expect_reply 'ENTRY E1' '*arrived=100 exported=40 scrapped=0 remaining=60?OK end'
expect_reply 'SHOW S1' 'DECLARATION S1 *TOTAL E1 BOLT exported=40 scrapped=0?OK sealed'

kill "$pid"
wait "$pid" || { echo "it didn't exit cleanly on SIGTERM"; exit 1; }
