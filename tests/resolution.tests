import ../armpath { Options, check, explain, plan, repair }
import ./helpers { Query, check_logged, pillar_at, signed, square, with_margin }

const quarters = Options { ..with_margin, resolution: 0.25 }

type Call = plan | check | repair

fn call_with(call: Call, options: Options, simulator: fn([F64]) -> F64?) {
  match call {
    :plan => _ = plan(square, signed[0], signed[4], options, simulator)
    :check => _ = check(square, signed, options, simulator)
    :repair => _ = repair(square, signed, [], options, simulator)
  }
}

fn unasked(_pose: [F64]) -> F64? { panic("it was asked") }

test "a bad resolution is refused before any query, and after the joints and other options" {
  resolution = each(-0.25, 1e-10, 2e12, F64.infinity(), 0.0 / 0.0)
  (call, options) = (each(Call.all), Options { ..with_margin, resolution })
  expect call_with(call, options, unasked) fails :bad_resolution
  expect call_with(call, Options { ..options, margin: -1.0 }, unasked) fails :bad_margin
  expect call_with(call, Options { ..options, accuracy: -1.0 }, unasked) fails :bad_accuracy
  expect call_with(call, Options { ..options, max_queries: 1 }, unasked) fails :bad_budget
  expect plan([], [], [], options, unasked) fails :no_joints
}

expect explain(:bad_resolution) == "the resolution has to be 0, or from 1e-9 to 1e12"

test "a resolution may be 0, or at either end of its range" {
  options = Options { resolution: each(0.0, -0.0, 1e-9, 1e12) }
  expect call_with(each(Call.all), options, _ => 1.0) succeeds
}

test "check ignores a good resolution" {
  pillar = pillar_at(3.0, 5.0)
  var plain_log = List<Query>(), log = List<Query>()
  plain = check_logged(signed, with_margin, edit plain_log, (pose, _) => pillar.clearance(pose))
  expect plain.verdicts is [:clear, :too_close(_), :clear, :clear]

  options = each(quarters, Options { ..quarters, resolution: 0.7 })
  report = check_logged(signed, options, edit log, (pose, _) => pillar.clearance(pose))
  expect report == plain and log == plain_log
}
