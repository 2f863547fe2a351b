// The secrets that clocks sign in with. Only their hashes are saved.
import codec
import sha256

pub type TokenHash = [u8; 32]

// A token is too long to guess, so wrong tries needn't be throttled.
pub fn generate() -> Text { codec.hex(Random.bytes(16)) }

pub fn hash(token: Str) -> TokenHash { sha256.sha256(token) }

pub fn are_same(a: TokenHash, b: TokenHash) -> Bool { sha256.constant_time_eq(a, b) }
