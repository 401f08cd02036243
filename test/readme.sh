#!/bin/sh
# README.md's shell examples, run in order in one shell, get no refusal and print the JSON it shows.
if ! curl --help all 2>/dev/null | grep -q -e --json; then
  echo "the examples need curl 7.82 or later" >"$SKIP_FILE"
  exit 0
fi

blocks() { sed -n '/^```'"$1"'$/,/^```$/p' "$(dirname "$0")/../README.md" | grep -v '^```'; }
blocks sh >examples && blocks json >expected || exit 1

# The program has been built already. The trap stops it even if the examples don't.
mkdir tmp && ln -s "$PROGRAM" tmp/main
timeout 50 sh -ec 'stet() { :; }; trap "kill \$server || :; wait" EXIT; . ./examples' >printed
code=$?

if [ $code -ne 0 ] || grep -q '"error"' printed || grep -Fxv -f printed expected; then
  echo "expected no refusal and all of README.md's JSON, and got exit code $code and: $(cat printed)"
  exit 1
fi
