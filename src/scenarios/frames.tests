// Frames, and how a connection ends.
import server/scenarios { checkpoint, send_sigterm, write_bytes }
import /src/main { frame, messages_in, sign_in_clerk, with_server }
import ./helpers/replies { refused, welcome }
import ./helpers/requests { about_clock, register }

with scenarios

test "frames may arrive in pieces, or several at once" {
  with_server(() => {
    request = frame(about_clock("register", "gate"))
    expect write_bytes("clerk", request[..2], 1s).bytes().is_empty()
    expect write_bytes("clerk", request[2..9], 1s).bytes().is_empty()

    [first, second] = messages_in(write_bytes("clerk", request[9..] + request, 1s).bytes())
      else panic("there should be two replies")
    expect first.starts_with(`{"type":"token","clock":"gate","token":"`)
    expect second == refused("name_taken")
  })
}

test "a frame that's too long closes the connection" {
  with_server(() => {
    for (connection, size) in [("stranger", 1_025), ("clerk", 1_048_577)] {
      reply = write_bytes(connection, u32(size).be_bytes(), 5s)
      expect messages_in(reply.bytes()) == [refused("too_long")]
      expect reply.is_closed()
    }
  })
}

test "a malformed request closes the connection, and the requests after it aren't run" {
  with_server(() => {
    bad = each("", "[]", `{"type":"dance"}`, `{"type":"register","clock":"No Spaces"}`)
    reply = write_bytes("clerk", frame(bad) + frame(about_clock("register", "gate")), 1s)
    [message] = messages_in(reply.bytes()) else panic("there should be one reply")
    expect message.starts_with(`{"error":"malformed","detail":`)
    expect reply.is_closed()

    expect sign_in_clerk("clerk") == welcome
    expect register("gate").size == 32
  })
}

test "a shutdown doesn't wait for an idle client" {
  with_server(() => {
    since = checkpoint()
    send_sigterm()
    expect since.exit_codes() == [0]
    expect checkpoint().at - since.at < 1000
  })
}
