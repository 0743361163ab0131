#!/bin/sh
# Runs the README's example application against the built server.
set -e

mkfifo ready
"$PROGRAM" --listen "127.0.0.1:$PORT" > ready &
server=$!
trap 'kill $server; wait $server' EXIT
exec 3< ready
read -r _ <&3

python3 "$(dirname "$0")/../examples/invoice.py" "$PORT" > invoice.txt
diff - invoice.txt <<'END'
Invoice 1042
To Ann Lee, Leeds

No. Item             Count     Price     Amount
 1. Fountain pen         3     12.50      37.50
 2. Blue ink             1      4.00       4.00

Total                                     41.50

Paid, with thanks.
END
