#!/bin/sh
# The server draws a first screen only under --browser, so a plain run leaves these tests out.
cd "$(dirname "$0")/.." || exit
exec stet test --browser src/drawing.tests
