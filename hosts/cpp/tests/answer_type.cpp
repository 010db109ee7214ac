// Uses a simulator that returns the type ANSWER. test/hosts.sh sets that, and sees whether this
// compiles. It plans, unless STORED_CALL names a call that takes a stored path.
#include <type_traits>

#include "armpath.hpp"

// A number in a type of its own, which can also be tested in an `if`.
struct Metres {
  operator double() const;
  explicit operator bool() const;
};

enum Status { Hit, Free };
enum Flag : bool { Blocked, Open };
enum class Scoped : unsigned char { Hit, Free };

ANSWER simulator(const armpath::Pose &);

#ifdef STORED_CALL
int main() { armpath::STORED_CALL({{0, 10, 1}, {0, 10, 1}}, {{1, 5}, {9, 5}}, {}, simulator); }
#else
int main() { armpath::plan({{0, 10, 1}, {0, 10, 1}}, {1, 5}, {9, 5}, {}, simulator); }
#endif
