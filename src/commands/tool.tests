// The tests in this folder run the real main, and the real C module, on a simulated machine.
import server/scenarios
import ../main
import ../samples { english_text }

// The machine starts with the English grammar in a file named en.
pub fn with_tool(scene: fn()) {
  scenarios.run(main.main, autostart: false, files: [("en", english_text)], scene)
}
