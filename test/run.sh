#!/bin/sh
# Checks that the built program, $PROGRAM, reads a config and prints a statement.
set -e

cat > pacer.json <<'END'
{
  "monthly_budget": 3100,
  "platforms": {"search": "https://search.example"},
  "campaigns": [{"name": "spring", "platform": "search", "id": "1", "page": "https://a.example"}]
}
END
"$PROGRAM" statement | grep -q '^Total  *3,100.00'
"$PROGRAM" --help | grep -q statement
