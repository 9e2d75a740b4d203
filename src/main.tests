// The tests of the whole command are in end_to_end/, with a file for each subject.
import server/scenarios
import ./gate
import ./listener
import ./rehearsal
import ./slicer
import ./trial

// Runs the real main on a simulated machine.
pub fn with_tool(scene: fn()) { scenarios.run(main, autostart: false, scene) }

// A Plain value owns no memory, so this only compiles for a type that can't grow.
fn has_fixed_size<T: Plain>() -> Bool { true }

test "what's kept from one line or burst to the next can't grow" {
  expect has_fixed_size<capture.Parser>()
  expect has_fixed_size<slicer.Slicer>()
  expect has_fixed_size<gate.Gate>()
  expect has_fixed_size<trial.Trial>()
  expect has_fixed_size<listener.Listener>()
  expect has_fixed_size<rehearsal.Rehearsal>()
  expect has_fixed_size<Receiver>()
  expect has_fixed_size<Logbook>()
  expect has_fixed_size<Roster>()
}
