#!/bin/sh
# Starts the built server on journals from earlier releases. A scene can't log in to those, since
# scenes fake the hashes of passwords.
set -eu

field() { sed "s/.*\"$1\":\"\([^\"]*\)\".*/\1/"; }
api() { curl -s -X "$1" "$URL$2" -H "Authorization: Bearer $token"; }
expect() { api "$1" "$2" | grep -qF "$3" || { echo "$1 $2 didn't reply with $3"; exit 1; }; }
stop() { kill $!; wait; }

# Starts the server on that journal, and logs in as Ann.
start() {
  mkdir -m 700 "$1"
  cp "$(dirname "$0")/old_data/$1.journal" "$1/state.1"
  DATA=$1 timeout 60 "$PROGRAM" >"$1.log" 2>&1 &
  trap stop EXIT
  token=$(curl -s --retry 20 --retry-delay 1 --retry-connrefused "$URL/login" \
    --json '{"name":"ann","password":"ann password"}' | field token)
}

# This has h1 and h2, and a draft of Ann's that asked about h1.
start before_closing
open='{"rack":"a","closed":false,"memory_mb":8192,"cpus":8}'
draft=/drafts/$(api GET /drafts | field id)
expect GET /plan "\"hosts\":{\"h1\":$open,\"h2\":$open}"
expect GET /history "\"after\":$open"
expect GET "$draft" "\"capacity\":$open"
expect POST "$draft/merge" '{"version":3}'
stop

# This has seven versions. Version 6 is a rule, and 7 is a merge that moved web from h1 to h4.
start before_undo
for earlier in 0 1 2 3 4 5 6; do expect GET "/history?after=$earlier&limit=1" '"undoes":null'; done
expect POST /history/6/undo '"error":"not_a_merge"'
expect POST /history/7/undo '{"version":8}'
expect GET /plan '"web":{"host":"h1","memory_mb":2048,"cpus":1}'
stop

# Bob's x is on h3, and Ann has a draft whose add of x on h4 was rechecked over it.
start before_member_list
draft=/drafts/06647766a600e8bfc445e7731407ad58
expect POST "$draft/steps/1/recheck" '"error":"machine_exists"'
expect POST "$draft/merge" '{"version":8}'
expect GET /plan '"x":{"host":"h4","memory_mb":1024,"cpus":1}'

# Her other draft drained h1 into rack b, with no question about the rack.
draft=/drafts/06647766a61c400860297ba707699ac4
[ "$(api GET "$draft" | grep -o '"step":' | wc -l)" -eq 4 ] || { echo "it hasn't 4 steps"; exit 1; }
expect POST "$draft/merge" '{"version":9}'
