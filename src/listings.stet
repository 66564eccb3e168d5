// For the routes whose lists are cut only at `limit`. A row may have 64 KiB of text, and a byte may
// take six in JSON. A changed value's row also has its template's spacing, so the largest reply is
// about 315 MB.
import server/http

// Such a route also has to write its JSON inside `database.read`, which shares the core. If it
// returned a record, writing that would count against the request's 250 ms.
pub const options = http.Options { memory: 1 << 30 }
