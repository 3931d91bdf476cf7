#!/bin/sh
# The largest catalog together with a full page of orders, which can take over a minute. After a build,
# run it from the project's top, on an empty database:
#     DATA=$(mktemp -d) kit/bin/with-database slow/largest.sh
set -e
export PROGRAM="${PROGRAM:-$PWD/tmp/main}" PORT="${PORT:-18080}"
export URL="http://127.0.0.1:$PORT"
exec "$(dirname "$0")/../test/largest.py" 200
