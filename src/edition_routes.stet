// The routes that draft, release and list editions.
import error
import json { Json }
import server/http { Created, Reply, Request, Response }
import server/saved_state
import server/verbs { Verbs }
import ./access { Analyst, Editor, Reader }
import ./drafting
import ./guide { Guide }
import ./limits { NewMethod, NewName, Year }
import ./methods { Method }
import ./paging { Page, Wanted }
import ./state { database, Edition, State }

pub fn add_routes(edit router: http.Router<Text>) {
  router.read("GET /editions", list)
  router.read("GET /editions/:id", show)
  router.write("DELETE /editions/:id", discard)
  router.write("POST /editions/:id/release", release)

  // A draft reads two whole years' advertisements.
  router.with(http.Options { cpu: 60s, time_limit: 5m, memory: 2 << 30 }, group => {
    group.write("POST /editions", draft)
  })
}

data EditionView {
  id: Text,
  title: Text,
  year: Int,
  base_year: Int,
  method: Method,
  drafted_at: Moment,
  released_at: Moment?,
  ranges: Int,
  basket_jobs: Int,
}

EditionView is Json { writes_null = true }

fn view(id: Str, edition: Edition, content: Guide) -> EditionView {
  Edition { title, year, base_year, drafted_at, released_at, released_with_counts: _ } = edition
  EditionView {
    id,
    title,
    year,
    base_year,
    method: content.method,
    drafted_at,
    released_at,
    ranges: content.passing_ranges(),
    basket_jobs: content.basket.size,
  }
}

data NewEdition is Json {
  title: NewName,
  year: Year,
  base_year: Year? = none,
  method: NewMethod = NewMethod {},
}

// The guide is worked out from one moment's data, and outside of the change so that other writers
// don't wait for it. A draft is never recalculated, so an editor releases just what they reviewed.
fn draft(analyst: Analyst, request: Request, new: NewEdition) -> Response {
  base_year = new.base_year else (new.year - 1)
  if base_year >= new.year {
    fail error.with_field(error.bad_request("must be before the year"), "base_year")
  }

  content = database.read(request, state => {
    Frozen.of(drafting.draft(state, base_year, new.year, new.method.stored()))
  })

  database.write(request, analyst.caller, (state, tx) => {
    // The proof of the store's rule can't follow the guide out of `database.read`.
    if content.method != new.method.stored() {
      panic("a guide has the method that it was drafted with")
    }

    if content.ranges.is_empty() {
      fail error.conflict("No group has enough employers in that year.", code: "too_few_employers")
    }

    if content.passing_ranges() == 0 {
      fail error.conflict("No range has a margin within the limit.", code: "too_uncertain")
    }

    id = tx.new_id()
    edition = Edition { title: new.title, year: new.year, base_year, drafted_at: tx.now }
    state.editions.insert(id, edition)
    state.guides.insert(id, content)
    Created(view(id, edition, content)).respond()
  })
}

fn list(reader: Reader, request: Request, wanted: Wanted) -> Page<EditionView> {
  database.read(request, state => page_of_editions(state, reader, wanted))
}

fn page_of_editions(state: State, reader: Reader, wanted: Wanted) -> Page<EditionView> {
  // Each item is made from just its edition's two rows, and the public gets only released ones.
  claim every item in result.items {
    state.editions.row(item.id) is some(edition)
      and state.guides.row(item.id) is some(content)
      and item == view(item.id, edition, content)
      and (edition.released_at is not none or reader.caller is not none)
  }

  // Ids are in the order of drafting, and the index goes by id on a tie.
  page = if access.sees_drafts(reader) {
    newest_first = state.editions.all().reversed()
    newest_first.page(wanted.from, wanted.limit, (id, edition) => (id, edition))
  } else {
    latest_first = state.editions.all_by(it => it.released_at).reversed()
    latest_first.page<(Text, Edition)>(wanted.from, wanted.limit, (id, edition) => {
      if access.may_see(reader, edition) { (id, edition) } else { none }
    })
  }

  items = page.items.map(((id, edition)) => view(id, edition, state.guide_of(id)))
  Page { items, next: page.next }
}

fn show(reader: Reader, request: Request, id: Str) -> EditionView {
  claim never uses saved_state.Store except [access.read_edition]

  access.read_edition(reader, request, id, (edition, content) => view(id, edition, content))
}

fn find_draft(state: State, id: Str) -> Edition {
  edition = error.found(state.editions.get(id))
  if edition.is_released() {
    fail error.conflict("It has been released.", code: "released")
  }

  edition
}

fn release(editor: Editor, request: Request, id: Str) -> Response {
  database.write(request, editor.caller, (state, tx) => {
    edition = Edition { ..find_draft(state, id), released_at: tx.now, released_with_counts: true }
    state.editions.put(id, edition)
    http.json_of(200, view(id, edition, state.guide_of(id)))
  })
}

fn discard(analyst: Analyst, request: Request, id: Str) -> Response {
  database.write(request, analyst.caller, (state, _) => {
    _ = find_draft(state, id)
    state.editions.remove(id)
    state.guides.remove(id)
    http.empty(204)
  })
}
