#!/bin/sh
# Runs the built server with curl as both the laptop and the boards.
set -e

if ! curl --version 2>/dev/null | grep -q tftp; then
  echo "there's no curl that speaks TFTP" > "$SKIP_FILE"
  exit 0
fi

# The long patience keeps a busy machine from getting a board dropped.
"$PROGRAM" --host 127.0.0.1 --port "$PORT" --patience 10m > log 2>&1 &
server=$!
trap 'kill $server 2>/dev/null || true' EXIT

# wait_for_lines COUNT PATTERN
wait_for_lines() {
  for _ in $(seq 300); do
    [ "$(grep -c "$2" log)" -ge "$1" ] && return
    sleep 0.1
  done
  cat log
  exit 1
}

# relay FILE_SIZE LAPTOP_BLOCK_SIZE|pipe BOARD_BLOCK_SIZE...
relay() {
  file="file-$1"
  url="tftp://127.0.0.1:$PORT/$file"
  head -c "$1" /dev/urandom > "$file"
  laptop_block_size=$2
  shift 2

  boards=
  for size in "$@"; do
    curl -sS --max-time 100 --tftp-blksize "$size" "$url" > "copy-$size" &
    boards="$boards $!"
  done

  wait_for_lines $# "waiting for $file\$"
  if [ "$laptop_block_size" = pipe ]; then
    cat "$file" | curl -sS --max-time 100 -T - "$url"
  else
    curl -sS --max-time 100 --tftp-blksize "$laptop_block_size" -T "$file" "$url"
  fi

  for board in $boards; do wait "$board"; done
  for size in "$@"; do cmp "$file" "copy-$size"; done
}

wait_for_lines 1 listening
relay 0 512 512 1428
relay 4096 1024 8 512 4096 1000
relay 8192 1024 8 512 4096 1000
relay 654640 65464 65464 1428
relay 655360 65464 65464 1428

# The block numbers wrap around on both sides.
relay 600000 9 8

# The last block is numbered 65,535 or 0, and curl goes on to send empty ones.
relay 524272 8 1428
relay 524287 8 1428
relay 33554000 pipe 32768

# This is far more than the server ever holds.
relay 100000000 32768 16384 65464
if [ -r "/proc/$server/status" ]; then
  peak_kb=$(awk '/VmHWM/ { print $2 }' "/proc/$server/status")
  [ "$peak_kb" -lt 20000 ]
fi

kill $server
wait $server
