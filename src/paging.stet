// How a request asks for a page of a list.
import server/http

pub type PageSize = Int where 1 <= it <= 200

// A page of a list that's ranked afresh for each request.
pub data Ranks is http.Query { skip: Size = 0, limit: PageSize = 200 }

pub fn Ranks.of<T>(self, ranked: [T]) -> [T] {
  ranked[min(@skip, ranked.size)..].first_items(@limit)
}

// The `skip` for the next page, if there is one. A page may list fewer than it was asked for.
pub fn Ranks.next(self, listed: Int, total: Int) -> Int? {
  end = @skip + listed
  if end < total { end } else { none }
}
