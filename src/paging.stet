// What every list takes and returns.
import json { Json }
import server/http

pub type PageSize = Int where 1 <= it <= 200

pub data Wanted { from: Text = "", limit: PageSize = 50 }
pub Wanted is http.Query

// `next` is the `from` of the following page, and is left out on the last one.
pub data Listing<T> { items: List<T>, next: Text? }
pub Listing<T: Json> is Json
