#!/bin/sh
# Runs the README's example application against the built server, and expects what README.md shows.
set -e

mkfifo ready
"$PROGRAM" --listen "127.0.0.1:$PORT" > ready &
server=$!
trap 'kill $server; wait $server' EXIT
exec 3< ready
read -r _ <&3

project="$(dirname "$0")/.."
python3 "$project/examples/invoice.py" "$PORT" > invoice.txt
sed -n '/^    Invoice 1042$/,/^    Paid, with thanks.$/p' "$project/README.md" | sed 's/^    //' > shown.txt
test -s shown.txt
diff shown.txt invoice.txt
