#!/bin/sh
set -e
# Builds the library for C++, and runs the C++ tests, the demo and README.md's examples. It runs in
# the package's folder.

stet build --lib c armpath.stet -o dist/c
make --silent -j4 -f hosts/cpp/Makefile
dist/tests
dist/demo | diff hosts/cpp/demo.expected -
sh hosts/cpp/tests/readme.sh

compile_with() {
  ${CXX:-c++} -std=c++17 -fsyntax-only -iquote hosts/cpp -iquote dist/c "-DANSWER=$1" $2 \
    hosts/cpp/tests/answer_type.cpp
}

expect_refused() {
  if compile_with "$1" "$2" 2>dist/refusal.txt; then
    echo "A simulator that returns $1 compiled." >&2
    exit 1
  fi
  grep -q "a clearance is a distance" dist/refusal.txt || { cat dist/refusal.txt >&2; exit 1; }
}

# A grid of cells in a std::vector<bool> gives a reference object, and not a plain bool.
for answer in bool 'const bool &' 'std::optional<bool>' 'const std::optional<const bool> &' \
  'std::vector<bool>::reference' std::true_type; do
  expect_refused "$answer"
done

for answer in bool Status Scoped 'std::optional<Status>'; do
  expect_refused "$answer" -DSTORED_CALL=check
  expect_refused "$answer" -DSTORED_CALL=repair
done

# No enumeration is a distance, however it's wrapped.
for kind in Status Flag Scoped; do
  for answer in "$kind" "const $kind &" "std::optional<$kind>" \
    "const std::optional<const $kind> &"; do
    expect_refused "$answer"
  done
done

for answer in float int 'unsigned char' 'long double' 'const double &' 'std::optional<float>' \
  'std::optional<int>' Metres; do
  compile_with "$answer"
done
