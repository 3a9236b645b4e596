#!/bin/sh
# Starts Chromium for test/play.sh, with its networking inside the browser's own process.
# A separate network process outlives the browser, and saves "Network Persistent State" in the
# profile while Stet is removing that folder. On a busy machine, the removal then fails with ENOTEMPTY.
exec "$REAL_CHROME" "$@" --enable-features=NetworkServiceInProcess2
