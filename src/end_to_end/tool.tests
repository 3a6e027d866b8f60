// The tests in this folder, and in main.tests, run the real main, with the real Go, on a simulated
// machine. These are their helpers.
import server/scenarios { CommandResult }
import /src/main

pub fn with_tool(scene: fn()) { scenarios.run(main.main, autostart: false, scene) }

pub fn printed(text: Str) -> CommandResult { CommandResult { stdout: "{text}\n" } }

// What's printed when some answer is rejected or unreadable.
pub fn not_accepted(text: Str) -> CommandResult { CommandResult { ..printed(text), exit_code: 1 } }

pub fn refused(reason: Str) -> CommandResult {
  CommandResult { exit_code: 2, stderr: "spins: {reason}\n" }
}

// What `check` prints for an answer that it can't read.
pub fn unreadable(state: Str, character: Int, reason: Str) -> CommandResult {
  verdict = "Answer: unreadable at character {character} of the answer: {reason}"
  not_accepted("{state}\n{verdict}")
}

pub const singlet = "|J=0, M=0⟩ = √(1/2) |1/2,-1/2⟩ - √(1/2) |-1/2,1/2⟩"
