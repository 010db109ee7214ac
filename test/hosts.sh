#!/bin/sh
set -e
# Builds the library for C++, and runs the C++ tests and the demo. It runs in the package's folder.

stet build --lib c armpath.stet -o dist/c
make --silent -f hosts/cpp/Makefile
dist/tests
dist/demo
