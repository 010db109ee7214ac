#!/bin/sh
set -e
# Times the library among walls that give no answer. It builds in a folder of its own.

stet build --lib c armpath.stet -o dist/mazes/c
make --silent -f hosts/cpp/Makefile OUT=dist/mazes dist/mazes/mazes
dist/mazes/mazes
