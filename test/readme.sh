#!/bin/bash
# Runs README.md's example against the built server, by today's clock, and checks its figures.
set -eu
if ! command -v curl python3 > tools || [ "$(wc -l < tools)" -ne 2 ]; then
  echo "the example needs curl and python3" > "$SKIP_FILE"
  exit 0
fi

mkfifo ready
ADMIN_NAME=root ADMIN_PASSWORD='a long password' "$PROGRAM" > ready &
trap "kill $!" EXIT
exec 3< ready
read -r <&3  # It prints a line once it's listening.

# Prints README.md's blocks in this language.
blocks() { sed -n "/^\`\`\`$1\$/,/^\`\`\`\$/p" "$(dirname "$0")/../README.md" | sed '/^```/d'; }

blocks sh | sed "s|http://127.0.0.1:8080|$URL|" > example.sh
bash -e example.sh | tee replies

# The reply that it shows is the real one, apart from the quote's id, time and year.
quote_fields() { grep '^  ' | sed -E -e 's/("id"|"quoted_at"): .*/\1/' -e 's/"[0-9]{4}-/"/'; }
diff <(blocks json | quote_fields) <(quote_fields < replies)

grep -q '"status":"accepted".*"total_cents":306000}' replies
grep -q '"earned_cents":76500,"minimum_applied":true,"amount_cents":-229500}' replies
grep -q ',306,3650.00,765.00,,3060.00' replies
grep -q '"premium_cents":237400,"minimum_applied":false,"amount_cents":-68600}' replies
grep -q '"move",.*,"245","2628.00","765.00","","-686.00"' replies
