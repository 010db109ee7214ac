// Runs the tests in the files whose names end in _tests.cpp.
#include <cstdio>

#include "harness.hpp"

int main() {
  for (const Test &test : all_tests) run(test);
  std::printf("All %zu C++ tests passed.\n", all_tests.size());
}
