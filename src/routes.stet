// The limits and the reply that the routes of an exam share.
import json { Json }
import server/http

// For a write with much to check or to save, as one that touches every ruling or grade has.
pub const large_write_cpu = 5s

// For a body with a whole exam's answers or rulings.
pub const max_upload_bytes = 8 << 20

pub const uploads = http.Options { max_body: max_upload_bytes, cpu: large_write_cpu }

// For a route that marks every answer to an exam. That takes seconds for 50,000 short answers, but
// can pass this limit if the answers and keys are as long as they may be.
pub const marks_whole_exam = http.Options { time_limit: 20m, memory: 1 << 30 }

// The reply to a change, with the exam's id and its new revision.
pub data Saved is Json { id: Text, revision: Int }
