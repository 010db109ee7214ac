#!/bin/sh
set -e
# Builds the library for C++, and runs the C++ tests and the demo. It runs in the package's folder.

stet build --lib c armpath.stet -o dist/c
make --silent -f hosts/cpp/Makefile
dist/tests
dist/demo | diff hosts/cpp/demo.expected -

compile_with() {
  ${CXX:-c++} -std=c++17 -fsyntax-only -iquote dist/c "-DANSWER=$1" $2 hosts/cpp/answer_type.cpp
}

expect_refused() {
  if compile_with "$1" "$2" 2>dist/refusal.txt; then
    echo "A simulator that returns $1 compiled." >&2
    exit 1
  fi
  grep -q "a clearance is a distance" dist/refusal.txt || { cat dist/refusal.txt >&2; exit 1; }
}

# A grid of cells in a std::vector<bool> gives a reference object, and not a plain bool.
for answer in bool 'const bool &' 'std::optional<bool>' 'const std::optional<const bool> &' \
  'std::vector<bool>::reference' std::true_type; do
  expect_refused "$answer"
done

expect_refused bool -DSTORED_CALL=check
expect_refused bool -DSTORED_CALL=repair
expect_refused Status

for answer in float int 'unsigned char' 'long double' 'const double &' 'std::optional<float>' \
  'std::optional<int>' Metres; do
  compile_with "$answer"
done
