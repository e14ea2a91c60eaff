#!/bin/sh
# Starts the built server on a journal from the release before hosts could be closed. That has h1
# and h2, and a draft of Ann's that asked about h1. A scene can't log in to it, since scenes fake
# the hashes of passwords.
set -eu

mkdir -m 700 data
cp "$(dirname "$0")/old_data/before_closing.journal" data/state.1
timeout 60 "$PROGRAM" >server.log 2>&1 &
trap 'kill $!; wait' EXIT

field() { sed "s/.*\"$1\":\"\([^\"]*\)\".*/\1/"; }
token=$(curl -s --retry 20 --retry-delay 1 --retry-connrefused "$URL/login" \
  --json '{"name":"ann","password":"ann password"}' | field token)
api() { curl -s -X "$1" "$URL$2" -H "Authorization: Bearer $token"; }
expect() { api "$1" "$2" | grep -qF "$3" || { echo "$1 $2 didn't reply with $3"; exit 1; }; }

open='{"rack":"a","closed":false,"memory_mb":8192,"cpus":8}'
draft=/drafts/$(api GET /drafts | field id)
expect GET /plan "\"hosts\":{\"h1\":$open,\"h2\":$open}"
expect GET /history "\"after\":$open"
expect GET "$draft" "\"capacity\":$open"
expect POST "$draft/merge" '{"version":3}'
