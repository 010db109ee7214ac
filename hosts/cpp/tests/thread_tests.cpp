// Tests planning on several threads, and on threads that end partway through.
#include <pthread.h>
#include <sanitizer/lsan_interface.h>

#include <future>
#include <thread>

#include "audit.hpp"
#include "harness.hpp"
#include "scenes.hpp"

namespace {

// Ends a thread from inside its simulator. The library has no way to free what that plan held.
void end_a_planning_thread(void (*end)(), int ended_at) {
  struct Unwound {
    bool &happened;
    ~Unwound() { happened = true; }
  };

  bool unwound = false, returned = false;
  std::thread([&] {
    const __lsan::ScopedDisabler leak_is_expected;
    const Unwound guard{unwound};
    int asked = 0;
    armpath::plan(square, {1, 5}, {9, 5}, {}, [&](const Pose &pose) {
      if (++asked == ended_at) end();
      return wide_pillar(pose);
    });
    returned = true;
  }).join();
  EXPECT(unwound && !returned);
}

void cancel_this_thread() {
  pthread_cancel(pthread_self());
  pthread_testcancel();
}

}  // namespace

TEST(threads_can_plan_at_the_same_time) {
  std::vector<std::future<Plan>> plans;
  for (uint64_t seed = 0; seed < 4; seed++) {
    plans.push_back(std::async(std::launch::async, plan_and_audit, seed, 0, 0));
  }
  for (uint64_t seed = 0; seed < 4; seed++) {
    EXPECT(plans[seed].get().waypoints == plan_and_audit(seed, 0).waypoints);
  }
}

TEST(canceling_a_thread_ends_just_that_thread) { end_a_planning_thread(cancel_this_thread, 3); }

TEST(a_thread_may_end_either_way_at_any_query) {
  const int64_t queries = armpath::plan(square, {1, 5}, {9, 5}, {}, wide_pillar).effort.queries;
  for (int ended_at = 1; ended_at <= queries; ended_at++) {
    end_a_planning_thread([] { pthread_exit(nullptr); }, ended_at);
    end_a_planning_thread(cancel_this_thread, ended_at);
  }
}
