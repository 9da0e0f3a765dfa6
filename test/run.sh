#!/bin/sh
# Checks that the built program, $PROGRAM, explains itself and refuses a missing file.
set -eu

"$PROGRAM" --help | grep -q -- --language

code=0
"$PROGRAM" --glossary "$URL" -l en 17 missing.srt 2> err || code=$?
[ "$code" = 2 ]
grep -q 'missing.srt: no such file or folder' err
