// How the scripts in test/ time a drawing, and report what's wrong with it.
//
// Each script compares its times with that of an easier drawing, so that its limits suit any
// machine. `stet test --scripts` runs them in a development build.

import bundling { Drawing }
import ./audit { Network }

// Draws a network, and prints how long that took and what came of it.
pub fn timed(name: Str, network: Network) -> (Drawing, Duration) {
  start = Clock.monotonic()
  drawing = network.draw()
  elapsed = Clock.monotonic() - start
  Console.print("{name}: {elapsed}, {summary_of(drawing)}")
  (drawing, elapsed)
}

fn summary_of(drawing: Drawing) -> Text {
  blocked = drawing.curves.count(curve => curve.is_blocked)
  points = drawing.curves.sum(curve => curve.points.size)
  var summary = "{drawing.bundles.size} bundles, {blocked} blocked, {points} points"
  summary.add(", {drawing.ink.saved().to_fixed(3)} saved")
  if drawing.flow_map is some(map) {
    in_stretches = map.stretches.sum(stretch => stretch.points.size)
    summary.add(", {map.stretches.size} stretches with {in_stretches} points")
  }

  summary
}

// A script carries on after a fault, so that one run shows them all.
pub type Report { has_fault: Bool }

pub fn Report.new() -> Report { Report { has_fault: false } }

pub fn Report.add_fault(edit self, name: Str, fault: Str) {
  Console.print("FAILED: {name} {fault}")
  @has_fault = true
}

pub fn Report.check_time(edit self, name: Str, elapsed: Duration, limit: Duration) {
  if elapsed > limit { @add_fault(name, "should take at most {limit}") }
}

pub fn Report.check_ink(edit self, name: Str, drawing: Drawing, min_saved: F64) {
  if drawing.ink.saved() < min_saved { @add_fault(name, "should save {min_saved} of its ink") }
}

pub fn Report.exit_code(self) -> u8 {
  if @has_fault { 1 } else { 0 }
}
