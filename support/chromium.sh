#!/bin/sh
# Starts Chromium for test/play.sh, with a fresh profile in tmp/ in place of the one that it's given.
# The screenshot tool kills Chromium and at once removes the folder that it gave. On a busy machine
# Chromium's helper processes are still writing there, and the removal fails with ENOTEMPTY.
profile="$(dirname "$0")/../tmp/play-profile"
rm -rf "$profile"
for flag; do
  shift
  case $flag in --user-data-dir=*) flag="--user-data-dir=$profile" ;; esac
  set -- "$@" "$flag"
done
exec "$REAL_CHROME" "$@"
