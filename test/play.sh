#!/bin/sh
# Starts the built server, opens its first screen in Chromium, and saves a picture in tmp/frames.png.
# It fails on a 500, or if the page is blank, or logs or throws an error.
# It's skipped if Chromium doesn't start. To have it fail instead, as in CI, remove --skip-without-chromium.
cd "$(dirname "$0")/.." || exit

# screenshots.mjs removes its profile folder as soon as Chromium's main process ends, and fails with
# ENOTEMPTY if the network process, which ends a moment later, is still writing there. So Chromium
# gets a profile of ours, which is removed once that process has had time to end.
if PLAY_CHROMIUM=$(command -v "${CHROME:-chromium}"); then
    PLAY_PROFILE=$(mktemp -d) || exit
    trap 'sleep 1; rm -rf "$PLAY_PROFILE"' EXIT
    export PLAY_CHROMIUM PLAY_PROFILE CHROME="$PWD/scripts/chromium.sh"
fi

node "$STET_ROOT/web/browser/screenshots.mjs" --skip-without-chromium "$PROGRAM" tmp/frames.png
