// Sending a long list in pages.

pub type PageSize = Int where 1 <= it <= 1_000
