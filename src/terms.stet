// The election's basic terms. Each one's limits are part of its type, so they're enforced where
// it's read from a client or from the disk. SPEC.md gives no sizes, so these are meant to be
// generous.

pub const max_candidates = 100
pub const max_papers = 1_000_000
pub const max_batch_size = 1_000
pub const max_code_size = 16
pub const max_remark_size = 200

// A short name that's typed in commands, for a candidate or a batch.
pub type Code = Text where is_code(it)

// Free text that others will read, such as a full name or the reason for a ruling.
pub type Remark = Text where is_remark(it)

pub type Seats = Int where 1 <= it <= max_candidates
pub type BatchSize = Int where 1 <= it <= max_batch_size

// Whether every batch has to be checked before the seal.
pub type Checking = optional | required

pub data Candidate { code: Code, name: Remark }

fn is_code(text: Str) -> Bool {
  1 <= text.size <= max_code_size and text.bytes.all(byte => byte is 'a'..='z' | '0'..='9' | '-')
}

// With a control character, a remark could pass for another line on an observer's screen.
fn is_remark(text: Str) -> Bool {
  1 <= text.size <= max_remark_size and text.chars.all(char => not char.is_unsafe_to_print())
}
