// What a caller can ask of a book.
import ./book { Change }
import ./offers { OfferId }

pub type Request = change(Change) | query(Query)

// A request that leaves the book as it is.
pub type Query = show(OfferId) | levels | matches(after: Int) | check
