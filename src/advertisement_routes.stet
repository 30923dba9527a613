// The routes by which analysts load advertisements.
import error
import json { Json }
import time
import server/http { Request, Response }
import server/verbs { Verbs }
import ./access { Analyst }
import ./hierarchy { Code, Kind }
import ./limits { Batch, Id, NewPay, implausible, is_plausible }
import ./paging { Page, Wanted }
import ./pay { Pay, Salary }
import ./state { Advertisement, database, State }

pub fn add_routes(edit router: http.Router<Text>) {
  router.read("GET /advertisements", list)
  router.read("GET /advertisements/:id", show)
  router.write("DELETE /advertisements/:id", delete)
  router.with(http.Options { max_body: 4 << 20, cpu: 1s }, group => {
    group.write("POST /advertisements", save_batch)
  })
}

data Entry is Json {
  id: Id,
  employer: Code,
  occupation: Code,
  region: Code,
  posted_on: time.Date,
  pay: NewPay,
}

data Entries is Json { advertisements: Batch<Entry> }
data Loaded is Json { added: Int, replaced: Int }

fn save_batch(analyst: Analyst, request: Request, body: http.Later<Entries>) -> Response {
  sent = body.read() catch refusal { fail limits.with_pay_limits(refusal) }
  database.write(request, analyst.caller, (state, _) => {
    http.json_of(200, save_entries(edit state, sent.advertisements))
  })
}

// An id that's loaded again replaces its row, so overlapping exports count nothing twice. A failure
// makes the store discard the edits.
fn save_entries(edit state: State, entries: [Entry]) -> Loaded {
  var ids = Set<Text>(), added = 0
  for at, entry in entries {
    Entry { id, employer, occupation, region, posted_on, pay } = entry
    if ids.has(id) { fail bad_entry(at, "id", "is in the batch twice") }
    ids.add(id)
    if not is_plausible(pay.from, pay.per) { fail bad_entry(at, "pay.from", implausible) }
    if not is_plausible(pay.to else pay.from, pay.per) { fail bad_entry(at, "pay.to", implausible) }

    advertisement = Advertisement { employer, occupation, region, posted_on, pay: pay.stored() }
    for kind in Kind.all {
      if not state.nodes.has((kind.name, advertisement.code_in(kind))) {
        fail bad_entry(at, kind.singular, "isn't defined")
      }
    }

    if not state.advertisements.has(id) { added += 1 }
    state.advertisements.put(id, advertisement)
  }

  Loaded { added, replaced: entries.size - added }
}

fn bad_entry(at: Int, field: Str, reason: error.Sentence) -> error.Error {
  error.with_field(error.bad_request(reason), "advertisements[{at}].{field}")
}

data AdvertisementView is Json {
  id: Text,
  employer: Text,
  occupation: Text,
  region: Text,
  posted_on: time.Date,
  pay: Pay,
  salary: Salary,
}

fn view(id: Str, advertisement: Advertisement) -> AdvertisementView {
  Advertisement { employer, occupation, region, posted_on, pay } = advertisement
  AdvertisementView { id, employer, occupation, region, posted_on, pay, salary: pay.salary() }
}

data InYear is http.Query { year: Int }

fn list(_: Analyst, request: Request, filter: InYear, wanted: Wanted) -> Page<AdvertisementView> {
  database.read(request, state => {
    rows = state.advertisements.all_with_key(it => it.year, filter.year)
    page = rows.page(wanted.from, wanted.limit, (id, advertisement) => view(id, advertisement))
    Page { items: page.items, next: page.next }
  })
}

fn show(_: Analyst, id: Str) -> AdvertisementView {
  view(id, error.found(database.state().advertisements.get(id)))
}

fn delete(analyst: Analyst, request: Request, id: Str) -> Response {
  database.write(request, analyst.caller, (state, _) => {
    if not state.advertisements.has(id) { fail error.not_found() }
    state.advertisements.remove(id)
    http.empty(204)
  })
}
