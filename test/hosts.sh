#!/bin/sh
set -e
# Builds the library for C++, and runs the C++ tests and the demo. It runs in the package's folder.

stet build --lib c armpath.stet -o dist/c
make --silent -f hosts/cpp/Makefile
dist/tests
dist/demo

compile_with() {
  ${CXX:-c++} -std=c++17 -fsyntax-only -iquote dist/c "-DANSWER=$1" hosts/cpp/answer_type.cpp
}

expect_refused() {
  if compile_with "$1" 2>dist/refusal.txt; then
    echo "A simulator that returns $1 compiled." >&2
    exit 1
  fi
  grep -q "a clearance is a distance" dist/refusal.txt || { cat dist/refusal.txt >&2; exit 1; }
}

expect_refused bool
