// How the C++ tests are declared and run.
#pragma once

#include <cstdio>
#include <cstdlib>
#include <vector>

#include "armpath.hpp"

struct Test {
  const char *name;
  void (*body)();
};

inline std::vector<Test> all_tests;
inline const char *running_test = "setting up";

inline void run(const Test &test) {
  running_test = test.name;
  test.body();
}

// Declares a test, and adds it to all_tests.
#define TEST(name)                                                                 \
  static void name();                                                              \
  static const bool name##_is_listed = (all_tests.push_back({#name, name}), true); \
  static void name()

[[noreturn]] inline void fail_test(const char *file, int line, const char *condition) {
  std::fprintf(stderr, "%s:%d: %s failed: %s\n", file, line, running_test, condition);
  std::exit(1);
}

#define EXPECT(condition) ((condition) ? void() : fail_test(__FILE__, __LINE__, #condition))

template <class Call>
armpath::Error error_from(Call call) {
  try {
    call();
  } catch (const armpath::Error &error) {
    return error;
  }
  fail_test(__FILE__, __LINE__, "an error is thrown");
}
