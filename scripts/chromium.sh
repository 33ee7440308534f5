#!/bin/sh
# Chromium, with its profile in the folder that test/play.sh names, in place of the one that it's given.
for arg; do
    shift
    case $arg in --user-data-dir=*) arg=--user-data-dir=$PLAY_PROFILE ;; esac
    set -- "$@" "$arg"
done
exec "$PLAY_CHROMIUM" "$@"
