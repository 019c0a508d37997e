// A run without events takes shortcuts, which mustn't change its report.
import ../report { Report }
import ../simulator
import ../workload { Workload }

// Runs the workload with events and without, and expects no other difference. Returns the report
// that has them.
pub fn run(workload: Workload) -> Report {
  report = simulator.run(workload, record_events: true)
  expect simulator.run(workload) == Report { ..report, events: [] }
  report
}
