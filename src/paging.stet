// How many entries a reader may ask for at once, from the deflicker table or the render list.
pub const max_page_size = 10_000
pub const default_page_size = 1_000

pub type PageSize = Int where 1 <= it <= max_page_size
