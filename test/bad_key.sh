#!/bin/sh
# The built server refuses a bad ORGANIZER_KEY. A scene's environment is a fake, so only this shows
# that a real one that's empty, or isn't UTF-8, doesn't pass for no key.
for key in '' "$(printf 'sixteen-letters\377')"; do
  ORGANIZER_KEY=$key timeout 20 "$PROGRAM" 2>log
  code=$?
  if [ $code -ne 2 ] || [ -e data ] || ! grep -q ORGANIZER_KEY log; then
    echo "expected exit code 2, the setting's name and no data folder, and got $code: $(cat log)"
    exit 1
  fi
done
