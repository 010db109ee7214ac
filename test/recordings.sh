#!/bin/sh
set -e
# Times the library on long recorded moves. It builds in a folder of its own, apart from hosts.sh's.

stet build --lib c armpath.stet -o dist/recordings/c
make --silent -f hosts/cpp/Makefile OUT=dist/recordings dist/recordings/recordings
dist/recordings/recordings
