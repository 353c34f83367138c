// The drawings and results that the tests of the whole command share.
import server/scenarios { CommandResult }

pub const owl: Str = embed "../../drawings/owl.svg"
pub const kite = "<svg><polygon points='0,3 3,0 6,3 3,9'/></svg>"

fn polyline(points: Str) -> Text {
  "<svg viewBox='0 0 100 100'><polyline points='{points}' fill='none' stroke='black'/></svg>"
}

pub const wedge = polyline("10,20 90,35 45,90 10,20")
pub const dash = polyline("10,50 90,50")

pub fn refusal(exit_code: Int, message: Str) -> CommandResult {
  CommandResult { exit_code, stderr: "scramble: {message}\n" }
}
