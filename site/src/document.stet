// A file that was opened, or is to be downloaded.
pub data Document { name: Text, text: Text }

// The largest file that the page opens. This keeps it responsive.
pub const max_megabytes = 5
pub const max_bytes = max_megabytes * 1_000_000
