// Frames, malformed requests and how a connection ends.
import server/scenarios { checkpoint, send_sigterm, write_bytes }
import /src/main { frame, messages_in, send, sign_in_clerk, with_server }
import ./helpers/replies { acknowledged, is_refused, refused, welcome }
import ./helpers/requests {
  about_clock, clock_sign_in_message, end_conflict_message, register, upload, upload_message,
}
import ./helpers/samples { by_ann, by_bo }
import ./helpers/setups { add_clock }

with scenarios

test "frames may arrive in pieces, or several at once" {
  with_server(() => {
    request = frame(about_clock("register", "gate"))
    expect write_bytes("clerk", request[..2], 1s).bytes().is_empty()
    expect write_bytes("clerk", request[2..9], 1s).bytes().is_empty()

    [first, second] = messages_in(write_bytes("clerk", request[9..] + request, 1s).bytes())
      else panic("there should be two replies")
    expect first.starts_with(`{"type":"token","clock":"gate","token":"`)
    expect second == refused("name_taken")
  })
}

test "a frame that's too long closes the connection" {
  with_server(() => {
    for (connection, size) in [("stranger", 1_025), ("clerk", 1_048_577)] {
      reply = write_bytes(connection, u32(size).be_bytes(), 5s)
      expect messages_in(reply.bytes()) == [refused("too_long")]
      expect reply.is_closed()
    }
  })
}

test "a malformed request closes the connection, and the requests after it aren't run" {
  with_server(() => {
    bad = each("", "[]", `{"type":"dance"}`, `{"type":"register","clock":"No Spaces"}`)
    reply = write_bytes("clerk", frame(bad) + frame(about_clock("register", "gate")), 1s)
    [message] = messages_in(reply.bytes()) else panic("there should be one reply")
    expect message.starts_with(`{"error":"malformed","detail":`)
    expect reply.is_closed()

    expect sign_in_clerk("clerk") == welcome
    expect register("gate").size == 32
  })
}

test "a request with an extra field or a value out of range, or a second sign-in, is malformed" {
  with_server(() => {
    token = add_clock("gate")
    (connection, request) = each(
      ("gate", upload_message([by_ann(1), by_bo(2).replace("}", `,"site":"north"}`)])),
      ("gate", upload_message([by_ann(1), by_bo(2).replace("bo", "é".repeat(65))])),
      ("gate", clock_sign_in_message("gate", token)),
      ("clerk", about_clock("register", "n".repeat(65))),
      ("clerk", end_conflict_message("gate", 0)),
      ("clerk", `{"type":"fetch_aside","after":-1}`),
    )
    reply = write_bytes(connection, frame(request), 1s)
    [message] = messages_in(reply.bytes()) else panic("there should be one reply")
    expect is_refused(message, "malformed") and reply.is_closed()

    expect sign_in_clerk("clerk") == welcome
    expect send("clerk", `{"type":"clocks"}`)
      == `{"type":"clocks","clocks":[{"clock":"gate","last_number":0}]}`
  })
}

test "a worker may have 128 bytes, and a sign-in 1,024" {
  with_server(() => {
    sign_in = clock_sign_in_message("gate", register("gate")).pad_end(1_024)
    expect sign_in.size == 1_024 and send("gate", sign_in) == welcome
    expect upload("gate", [by_ann(1), by_bo(2).replace("bo", "é".repeat(64))])
      == acknowledged([1, 2])
  })
}

test "a shutdown doesn't wait for an idle client" {
  with_server(() => {
    since = checkpoint()
    send_sigterm()
    expect since.exit_codes() == [0]
    expect checkpoint().at - since.at < 1000
  })
}
