// Who is calling, and what they asked for. Only this module can make a `Caller`, a `FromClerk` or a
// `FromClock`, so other code can't put words in anyone's mouth.
import codec
import net
import server/auth_throttle
import server/config
import server/slots
import server/store
import ./clocks { ClockName }
import ./protocol { ClerkRequest, ClockRequest, SignIn }
import ./refusal { Refusal }
import ./state { database }
import ./tokens { TokenHash }

const connections_per_token = slots.Limit { name: "a clock's connections", max_per_key: 16 }

// What a clock signed in with.
pub data Credentials { clock: ClockName, token_hash: TokenHash }

type Identity = clerk(name: Text) | clock(Credentials)

// Someone who has signed in.
pub type Caller { identity: Identity }

pub fn sign_in(socket: net.Conn, frame: [u8], clerks: config.Tokens) -> Caller {
  // Nobody becomes a clerk without a clerk's token, or a clock without that clock's.
  claim if succeeds {
    match result.identity {
      :clerk(name) => auth_throttle.verify_token_text(tokens: clerks) returned :valid(name)
      :clock(credentials) => state.State.clock_of(caller: credentials) returned _
    }
  }

  match protocol.decode<SignIn>(frame) {
    :clerk(given) => match auth_throttle.verify_token_text(socket, given.token, clerks) {
      :valid(name) => Caller { identity: :clerk(name) }
      :invalid => fail Refusal.bad_token
      :try_later => fail Refusal.try_later
    }
    :clock(given) => {
      credentials = Credentials { clock: given.clock, token_hash: tokens.hash(given.token) }
      _ = database.state().clock_of(credentials)
      Caller { identity: :clock(credentials) }
    }
  }
}

// Runs `serve`, and counts the connection against a clock's token until that ends, however it does.
// Through a tunnel all callers have one address, so the listener can't keep one clock from taking
// every place.
pub fn Caller.with_place<E>(self, serve: fn() fails E) {
  :clock(credentials) = @identity else return serve()
  key = "{credentials.clock} {codec.hex(credentials.token_hash)}"
  if slots.try_run(connections_per_token, key, serve) is none { fail Refusal.try_later }
}

// A request as it arrived, and who sent it.
pub type Message = from_clerk(FromClerk) | from_clock(FromClock)

pub type FromClerk { pub readonly clerk: Text, pub readonly request: ClerkRequest }
pub type FromClock { pub readonly caller: Credentials, pub readonly request: ClockRequest }

// Reads a frame that this caller sent.
pub fn Caller.decode(self, frame: [u8]) -> Message {
  claim if succeeds {
    match result {
      :from_clerk(message) => @identity == :clerk(message.clerk)
      :from_clock(message) => @identity == :clock(message.caller)
    }
  }

  match @identity {
    :clerk(clerk) => :from_clerk(FromClerk { clerk, request: protocol.decode<ClerkRequest>(frame) })
    :clock(caller) =>
      :from_clock(FromClock { caller, request: protocol.decode<ClockRequest>(frame) })
  }
}

// The message that the latest change was made for, so that the store's rules can see it. It's
// numbered, so that a change which names no message can't pass as the previous sender's.
pub type Cause { latest: store.Table<Int, Numbered, store.Unsaved> = store.Table() }

data Numbered { number: Int, message: Message }

pub Cause is store.Tables

pub fn Cause.new() -> Cause { Cause {} }

pub fn Cause.set(edit self, message: Message) {
  @latest.put(0, Numbered { number: (@number() else 0) +% 1, message })
}

// The message that has been set since `earlier`, if one has.
pub fn Cause.since(self, earlier: Cause) -> Message? {
  if @number() == earlier.number() { none } else { @latest.get(0)?.message }
}

fn Cause.number(self) -> Int? { @latest.read(0, row => row.number) }
