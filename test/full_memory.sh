#!/bin/bash
# Fills a server that has little memory. It should refuse to grow, and still let an agent make room.
set -e

STET_MEMORY=$((64 << 20)) "$PROGRAM" --listen "127.0.0.1:$PORT" > output &
server=$!
trap 'kill "$server" 2> /dev/null || true' EXIT
until grep -q listening output; do
  kill -0 "$server"
  sleep 0.1
done

exec 3<> "/dev/tcp/127.0.0.1/$PORT"

ask() {
  echo "$1" >&3
  read -r -t 60 reply <&3
  [ "$reply" = "$2" ] || { echo "$1: expected $2, but got $reply"; exit 1; }
}

ask "CREATE red" "OK 1"
ask "JOIN red mount" "OK 1"
ask "SLAVE red mount" "OK 1"

for ((first = 0; ; first += 1000)); do
  [ "$first" -lt 300000 ] || { echo "the server never became full"; exit 1; }
  seq -f "CREATE %0255.0f" "$first" $((first + 999)) >&3
  reply=$(head -n 1000 <&3 | tail -n 1)
  [[ "$reply" = OK* ]] || break
done

[ "$reply" = "ERR unavailable" ]
ask "CREATE green" "ERR unavailable"
ask "JOIN red other" "ERR unavailable"
ask "SLAVE red other" "ERR unavailable"
ask "TRACE other" "OK shared=0 master=0"

ask "LEAVE red mount" "OK 0"
ask "FREE red" "OK 1 1"
ask "UNSLAVE mount" "OK 1 0"
ask "WHO 1" "OK free"

exec 3>&-
kill "$server"
wait "$server"
