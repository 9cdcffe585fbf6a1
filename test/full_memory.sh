#!/bin/bash
# Fills a server that has little memory. It should refuse to grow, and still let an agent make room.
set -e

STET_MEMORY=$((64 << 20)) "$PROGRAM" --listen "127.0.0.1:$PORT" > output &
server=$!
trap 'kill "$server" 2> /dev/null || true' EXIT
until grep -q listening output; do
  kill -0 "$server"
  sleep 0.1
done

exec 3<> "/dev/tcp/127.0.0.1/$PORT"

ask() {
  echo "$1" >&3
  read -r -t 60 reply <&3
  [ "$reply" = "$2" ] || { echo "$1: expected $2, but got $reply"; exit 1; }
}

attempts=50
for ((i = 1; i <= attempts; i++)); do
  ask "CREATE group-$i" "OK $i"
  ask "JOIN group-$i mount-$i" "OK $i"
  ask "SLAVE group-$i mount-$i" "OK $i"
done

ask "CREATE spare" "OK $((attempts + 1))"

stamps=()
for ((i = 1; i <= attempts; i++)); do
  ask "JOIN spare node-$i:/a" "OK $((attempts + 1))"
  echo "MOUNTS node-$i node-$i:/a" >&3
  read -r -t 60 _ _ stamp _ <&3
  stamps[i]=${stamp#stamp=}
done

ask "JOIN spare stays" "OK $((attempts + 1))"

first=0
fill() {
  reply=OK
  while [[ "$reply" = OK* ]]; do
    [ "$first" -lt 300000 ] || { echo "the server never became full"; exit 1; }
    seq -f "CREATE %0255.0f" "$first" $((first + 999)) >&3
    reply=$(head -n 1000 <&3 | tail -n 1)
    first=$((first + 1000))
  done

  [ "$reply" = "ERR unavailable" ]
}

# Buffers and snapshots count as memory too, so a shortage comes and goes. The requests go in one
# write, between two CREATEs that show whether memory was short while they ran.
for ((i = 1; ; i++)); do
  [ "$i" -le "$attempts" ] || { echo "memory never stayed short"; exit 1; }
  fill
  cat >&3 << END
CREATE before-$i
JOIN spare new-$i
SLAVE spare new-$i
RENAME mount-$i renamed-$i
LEAVE group-$i mount-$i
FREE group-$i
UNSLAVE mount-$i
WHO $i
MOUNTS node-$i node-$i:/a
DROP node-$i ${stamps[i]}
CREATE after-$i
END
  mapfile -t -n 11 replies <&3
  if [ "${replies[0]}" = "ERR unavailable" ] && [ "${replies[10]}" = "ERR unavailable" ]; then
    break
  fi
done

found=$(printf '%s; ' "${replies[@]:1:9}")
expected="ERR unavailable; ERR unavailable; ERR unavailable; OK 0; OK $i 1; OK $i 0; OK free; "
expected+="OK mounts=1 stamp=${stamps[i]} listed=0; OK mounts=1 freed=0 released=0; "
[ "$found" = "$expected" ] || { echo "expected $expected but got $found"; exit 1; }

exec 3>&-
kill "$server"
wait "$server"
