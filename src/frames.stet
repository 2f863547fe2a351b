// A frame is a length, in four bytes with the highest first, and then that many bytes.
import server/listener

const header_size = 4

// Returns the next frame's contents. A length over `max_size` ends the connection with `:too_long`,
// before any memory is set aside for it.
pub fn receive(edit connection: listener.Connection, max_size: Size) -> List<u8> {
  connection.mark_idle()  // A shutdown doesn't wait for a connection that is between frames.

  // A full listener can evict a caller only until something has been read from it. So the length is
  // read with the rest, or a stranger could keep its place without ever finishing a sign-in.
  size = connection.peek(header_size).be32(0) else panic("four bytes were read")
  if size > max_size { fail listener.EndReason.too_long }
  var frame = connection.read_exact(header_size + size)
  frame.split_off(header_size)
}

pub fn encode(contents: [u8]) -> List<u8> { concat([u32(contents.size).be_bytes(), contents]) }

expect encode("hi") == [0, 0, 0, 2, 'h', 'i']
