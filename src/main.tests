// Runs the real main on a simulated network, disk and clock, for the tests in scenarios/. Each file
// there covers one subject, and the helpers that they share are in scenarios/helpers/.
import json
import server/scenarios { close, power_loss, start, write_bytes }
import ./scenarios/helpers/replies { welcome }

// ## The server

pub const pat_token = "a-long-token-for-the-clerk"
pub const sam_token = "a-long-token-for-another-clerk"

// Starts an empty server whose clerks are Pat and Sam, and signs Pat in on the connection named
// "clerk".
pub fn with_server(scenario: fn()) {
  scenarios.run(
    main,
    settings: ["--listen", "127.0.0.1:8090", "CLERK_TOKENS=pat:{pat_token},sam:{sam_token}"],
    () => {
      expect sign_in_clerk("clerk") == welcome
      scenario()
    },
  )
}

pub fn restart_after_power_loss() {
  power_loss()
  start([])
  expect sign_in_clerk("clerk") == welcome
}

// ## Connections

pub fn frame(message: Str) -> List<u8> { concat([u32(message.size).be_bytes(), message]) }

// The messages in the whole frames that `bytes` begins with.
pub fn messages_in(bytes: [u8]) -> List<Text> {
  var messages = List<Text>(), at = 0
  while bytes.be32(at) is some(size) and bytes.slice(at + 4, at + 4 + size) is some(contents) {
    messages.push(contents.utf8_lossy())
    at += 4 + size
  }

  messages
}

// Sends a message on the named connection, which stays open. Returns the reply, which is empty if
// there wasn't one.
pub fn send(connection: Str, message: Str) -> Text {
  messages_in(write_bytes(connection, frame(message), 10s).bytes()).join("\n")
}

// Drops the named connection, so that the next write opens a new one.
pub fn hang_up(connection: Str) {
  _ = write_bytes(connection, "", 1ms)  // `close` needs it to have been opened.
  close(connection)
}

pub fn clerk_sign_in_message(token: Str) -> Text {
  json.object().put("type", "clerk").put("token", token).finish()
}

// Signs in on a new connection of that name.
pub fn sign_in_clerk(connection: Str, token: Str = pat_token) -> Text {
  hang_up(connection)
  send(connection, clerk_sign_in_message(token))
}
