// Handles one connection: a sign-in, and then one reply for each request, in order.
import error
import json
import net
import tasks
import server/config
import server/listener
import ./callers { Caller }
import ./clerk_requests
import ./clock_requests
import ./frames
import ./protocol { Reply }
import ./refusal { Refusal }

const max_sign_in_size = 1 << 10  // A stranger can't make the server hold more than this.
const max_request_size = 1 << 20

pub const options: listener.Options = listener.Options {
  idle_timeout: 5m,
  request_read_timeout: 5m,  // A job site may have a slow link.
  shutdown_timeout: 4s,
  files_per_connection: 0,
  memory_per_connection: 256 << 10,
  limits: tasks.Limits { cpu: :per_slice(10s), memory: 64 << 20 },
}

pub fn handle_connection(edit connection: listener.Connection, clerks: config.Tokens) {
  first_frame = frames.receive(edit connection, max_sign_in_size)
  {
    caller = callers.sign_in(connection.socket, first_frame, clerks)
    caller.with_place(() => answer_requests(edit connection, caller))
  } catch Refusal(refusal) {
    connection.send(refusal_frame(refusal))
  }
}

fn answer_requests(edit connection: listener.Connection, caller: Caller) {
  connection.send(reply_frame(:welcome))
  loop {
    frame = frames.receive(edit connection, max_request_size)
    reply = answer(caller, frame) catch e {
      refusal = match e {
        Refusal(reason) => reason
        error.Error(failure) => {
          Log.line("can't use the store: {failure}")
          Refusal.try_later
        }
      }

      connection.send(refusal_frame(refusal))

      // After a malformed frame, what follows may not be frames at all.
      if refusal is :malformed(_) | :bad_token { return }
      continue
    }

    connection.send(reply_frame(reply))
  }
}

fn answer(caller: Caller, frame: [u8]) -> Reply {
  match caller.decode(frame) {
    :from_clerk(message) => clerk_requests.answer(message)
    :from_clock(message) => clock_requests.answer(message)
  }
}

fn reply_frame(take reply: Reply) -> List<u8> {
  text = json.encode(reply)
  _ = take reply  // The longest list of clocks, its JSON and its frame don't all fit in memory.
  frames.encode(text)
}

fn refusal_frame(refusal: Refusal) -> List<u8> { frames.encode(json.encode(refusal)) }

// The listener calls this whenever a connection ends, unless handle_connection returned normally.
pub fn send_goodbye(socket: net.Conn, reason: listener.EndReason) {
  match reason {
    :full => _ = Net.write(socket, refusal_frame(:try_later))
    :too_long => _ = Net.write(socket, refusal_frame(:too_long))
    :draining | :idle | :stopped(_) | :closed | :aborted => {}
  }
}
