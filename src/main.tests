// The tests of the whole command are in end_to_end/, with a file for each subject.
import server/scenarios

with scenarios

// Only this file can name `main`, so those tests reach it through this.
pub fn on_simulated_machine(scene: fn()) { scenarios.run(main, autostart: false, scene) }
