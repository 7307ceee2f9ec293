// What the writes that a client may safely send again have in common.

// Whether a request saved something, or repeated what was already saved.
pub table Outcome | status: u16 {
  saved           | 201
  resent          | 200
}

pub const max_revisions = 100

// A load's measurements and a crew's rates are each numbered from 1, so that a late resend can't be
// taken for a change.
pub type Revision = Int where 1 <= it <= max_revisions
