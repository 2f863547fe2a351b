// These make messages without signing in, for state.tests.

pub fn from_clerk(clerk: Str, request: ClerkRequest) -> Message {
  :from_clerk(FromClerk { clerk, request })
}

pub fn from_clock(caller: Credentials, request: ClockRequest) -> Message {
  :from_clock(FromClock { caller, request })
}
