// Limits on a request that the routes of several modules share.
import server/http

// Working out pay holds each crew's volume and overrun of each species, and a statement may name
// them all again as unpriced. With 1,000 crews of 1,000 species, that's over the usual 256 MiB.
pub fn room_for_pay() -> http.Options { http.Options { memory: 1 << 30 } }
