// What the C++ tests share.
#pragma once

#include <cstdio>
#include <cstdlib>

#include "armpath.hpp"

#define CHECK(condition)                                                         \
  do {                                                                           \
    if (!(condition)) {                                                          \
      std::fprintf(stderr, "%s:%d: failed: %s\n", __FILE__, __LINE__, #condition); \
      std::exit(1);                                                              \
    }                                                                            \
  } while (false)

template <class Call>
armpath::Error error_from(Call call) {
  try {
    call();
  } catch (const armpath::Error &error) {
    return error;
  }
  CHECK(!"an error is thrown");
}
