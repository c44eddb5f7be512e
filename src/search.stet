// The state of the screen on which the text of every note is searched.
import ./index { Hit, Index, Results }
import ./library { Library }
import ./query { Query }

pub type Search {
  pub readonly index: Frozen<Index>,
  pub readonly typed: Text,
  pub readonly query: Query,
  pub readonly results: Frozen<Results>,
  // A position among the results.
  pub selected: Size = 0,
}
  // The results are never left over from another query.
  claim query.parse(@typed) returns _ and @query == query.parse(@typed)
  claim @index.search(@query) returns _ and @results.value == @index.search(@query)

pub fn Search.new(take library: Frozen<Library>, typed: Str = "") -> Search {
  Search.of(Frozen.of(Index.new(library)), typed)
}

fn Search.of(take all: Frozen<Index>, typed: Str) -> Search {
  parsed = query.parse(typed)
  Search { results: Frozen.of(all.search(parsed)), index: all, typed, query: parsed }
}

// A change of query selects the first result.
pub fn Search.set_typed(edit self, typed: Str) {
  if typed != @typed { self = Search.of(@index, typed) }
}

pub fn Search.chosen(self) -> Hit? { @results.hits.get(@selected) }
