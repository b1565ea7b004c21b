#!/bin/bash
# Opens a data folder that was written when a ruling had the clerk's note in brackets.
set -e
tar -xzf "$(dirname "$0")/old_data.tar.gz"
export OFFICERS=olga:demo-officer-token CLERKS=carl:demo-clerk-token
coproc server { exec "$PROGRAM" --listen "127.0.0.1:$PORT"; }
trap "kill $server_PID; wait" EXIT
read -r -t 30 _ <&"${server[0]}"

exec 3<>"/dev/tcp/127.0.0.1/$PORT"
printf '%s\n' 'LOGIN officer demo-officer-token' 'REJECT b1/2: no mark' RECORD 'SHOW b1' QUIT >&3
timeout 30 cat <&3 | sed 's/#7 [^ ]*/#7 NOW/' >replies

diff - replies <<'END'
OK signed in as officer olga
OK rejected b1/2: no mark; clerk's note: blank
  #1 2027-01-07T13:37:30.516Z olga called the election for 1 seat: Chair
  #2 2027-01-07T13:37:30.517Z olga added candidate ann: Ann
  #3 2027-01-07T13:37:30.517Z olga added candidate bob: Bob
  #4 2027-01-07T13:37:30.518Z olga opened the box
  #5 2027-01-07T13:37:30.518Z carl entered batch b1: 2 papers, 2 doubtful
  #6 2027-01-07T13:37:30.519Z olga accepted b1/1 (smudged) as ann: the mark is by Ann
  #7 NOW olga rejected b1/2: no mark; clerk's note: blank
OK end of the record
  1. doubtful, accepted as ann: smudged
  2. doubtful, rejected: blank
OK batch b1, entered by carl, is in the box
OK goodbye
END
