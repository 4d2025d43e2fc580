#!/bin/bash
# Runs README.md's example against the built server, by today's clock, and checks its figures.
set -eu
if ! command -v curl python3 > tools || [ "$(wc -l < tools)" -ne 2 ]; then
  echo "the example needs curl and python3" > "$SKIP_FILE"
  exit 0
fi

mkfifo ready
ADMIN_NAME=root ADMIN_PASSWORD='a long password' "$PROGRAM" > ready &
trap "kill $!" EXIT
exec 3< ready
read -r <&3  # It prints a line once it's listening.

sed -n '/^```sh$/,/^```$/p' "$(dirname "$0")/../README.md" |
  sed -e '/^```/d' -e "s|http://127.0.0.1:8080|$URL|" > example.sh
bash -e example.sh | tee replies

grep -q '"status":"accepted".*"total_cents":306000}' replies
grep -q '"earned_cents":76500,"minimum_applied":true,"amount_cents":-229500}' replies
grep -q ',306,3650.00,765.00,,3060.00' replies
grep -q '"premium_cents":237400,"minimum_applied":false,"amount_cents":-68600}' replies
grep -q '"move",.*,"245","2628.00","765.00","","-686.00"' replies
