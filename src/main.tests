// Lets tests run the real main. Those that do are in games/, with a file for each subject.
import server/scenarios

// Runs the scene on a simulated machine, where each command that it starts is the real main.
pub fn with_game_installed(scene: fn()) { scenarios.run(main, autostart: false, scene) }
