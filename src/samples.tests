// Helpers that the tests share.

pub const sample_records: Str = embed "../examples/records.json"
pub const sample_route: Str = embed "../examples/summer.json"
