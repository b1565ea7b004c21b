#!/bin/bash
# Plays README.md's example election through the built server.
set -e
export OFFICERS=olga:demo-officer-token CLERKS=carl:demo-clerk-token
coproc server { exec "$PROGRAM" --listen "127.0.0.1:$PORT" --data demo; }
trap "kill $server_PID; wait" EXIT
read -r -t 30 _ <&"${server[0]}"

exec 3<>"/dev/tcp/127.0.0.1/$PORT"
cat "$(dirname "$0")/../example.txt" >&3
timeout 30 cat <&3 >replies

if grep '^ERR' replies; then exit 1; fi
grep -qx '  Bob Díaz        2.00000  +1.14284   3.14284' replies
grep -qx '  STOPPED for lots. The officer draws who is excluded, from: cy, di.' replies
grep -qx '  The count is complete. Elected: Ann Okafor and Di Mehta.' replies
grep -qx '  Rounding loss     0.00     0.02     0.01     0.01' replies
