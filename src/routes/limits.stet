// The limits on one request, where they differ from the server's in main.stet. What a grower may
// store in all is in quotas.stet.
import server/http

// The most records in one batch.
pub const max_batch = 10_000

// A full batch is more than the usual limit on a body allows.
pub const batch_options = http.Options { max_body: 2_000_000 }

// A delete may cover a whole quota of field days, which takes about a second.
pub const delete_options = http.Options { cpu: 10s }

// Listing a field that's at the quotas of readings and waterings takes more than the usual memory.
pub const listing_options = http.Options { memory: 512 << 20 }
