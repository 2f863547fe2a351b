// The messages inside the frames. Each is a JSON object, whose "type" names its case here.
import json { Json }
import ./clocks { ClockName }
import ./refusal { Malformed, Refusal }

// ## Requests

// The first message on a connection.
pub type SignIn = clerk(ClerkSignIn)
pub SignIn is Json { tag = :member("type") }

pub data ClerkSignIn { token: Text }

pub type ClerkRequest = register(NamedClock)
pub ClerkRequest is Json { tag = :member("type") }

pub data NamedClock { clock: ClockName }

// An unknown field is refused, since the server would acknowledge it without keeping it.
pub fn decode<T: Json + Owned>(frame: [u8]) -> T {
  json.decode_strict<T>(frame) catch e { fail Refusal.malformed(Malformed { detail: "{e}" }) }
}

// ## Replies

pub type Reply = welcome | token(IssuedToken)
pub Reply is Json { tag = :member("type") }

pub data IssuedToken { clock: ClockName, token: Text }
