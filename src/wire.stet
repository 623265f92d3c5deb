// The lines of the protocol.
import json
import ./plan { Plan }

// Why a merge can't go on.
pub type ErrorReason = bad_declaration | bad_line | busy | idle | shutting_down | closed

// This failure ends the merge, and the caller gets it as its last line.
pub data MergeError { reason: ErrorReason, message: Text }

pub fn parse_declaration(line: [u8]) -> Plan {
  declaration = line.strip_prefix("merge ") else fail MergeError {
    reason: :bad_line,
    message: "the first line has to be: merge DECLARATION",
  }

  plan.parse(declaration) catch e {
    fail MergeError { reason: :bad_declaration, message: e.message }
  }
}

pub fn ready_line(agreed: Plan) -> Text {
  "ready {json.object().put("allowance", Int(agreed.allowance)).finish()}\n"
}

pub fn error_line(reason: ErrorReason, message: Str) -> Text {
  "error {json.object().text("reason", reason.name).text("message", message).finish()}\n"
}
