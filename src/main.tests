// The tests of the whole program are in end_to_end/, by subject. Only this file can name main.
import server/scenarios

with scenarios

// Runs a scene in which each command starts the real main, with these variables set.
pub fn with_settings(variables: [Str], scene: fn()) {
  scenarios.run(main, autostart: false, settings: variables, scene)
}
