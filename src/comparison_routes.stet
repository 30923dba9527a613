// The routes that read an edition's comparisons with its base year, and the basket behind them.
import error
import json { Json }
import server/http { Request }
import server/saved_state
import server/verbs { Verbs }
import ./access { Reader }
import ./groups { Group }
import ./guide { Comparison, Guide }
import ./mix { Change, Direction }
import ./paging { Page, Wanted }
import ./pay { Salary }
import ./ranges { Range }
import ./scopes { Counts, NamedGroup, Scope }
import ./state { Edition }

pub fn add_routes(edit router: http.Router<Text>) {
  // Nothing that is stored, apart from its own edition, can reach a reply.
  claim never uses saved_state.Store except [access.read_edition]

  router.read("GET /editions/:id/comparisons/:occupation/:region", show)
  router.read("GET /editions/:id/basket", list_basket)
}

type DecimalPercent = Decimal(2)

// `percent` is of the base year's pay.
data Difference { dollars: Int, percent: DecimalPercent }

// Whether it has these dollars, and their percentage to the nearest hundredth.
spec fn Difference.states(self, dollars: Int, base_pay: Int) -> Bool {
  @dollars == dollars
    and -base_pay <= 2 * (dollars * 10_000 - @percent.units * base_pay) <= base_pay
}

fn difference(dollars: Int, base_pay: Salary) -> Difference {
  claim result.states(dollars, base_pay)

  hundredths = dollars.mul_div(10_000, base_pay, :half_even) else panic("salaries are small enough")
  Difference { dollars, percent: DecimalPercent.units(hundredths) }
}

data ChangeView {
  base_pay: Salary,
  pay_at_base_mix: Salary,
  current_pay: Salary,
  from_pay: Difference,
  from_mix: Difference,
  total: Difference,
  margin: Difference?,
  direction: Direction?,
  jobs: Int,
  advertisements_compared: Int,
  advertisements_in_scope: Int,
}

// An edition from before margins has to reply as it always has, so a none is left out.
ChangeView is Json { writes_null = false }

spec fn ChangeView.states(self, change: Change) -> Bool {
  (@base_pay, @pay_at_base_mix, @current_pay)
      == (change.base_pay, change.pay_at_base_mix, change.current_pay)
    and @from_pay.states(@pay_at_base_mix - @base_pay, @base_pay)
    and @from_mix.states(@current_pay - @pay_at_base_mix, @base_pay)
    and @total.states(@current_pay - @base_pay, @base_pay)
    and (@jobs, @advertisements_compared) == (change.jobs, change.advertisements)
    and @margin?.dollars == change.margin
    and match @margin {
      some(margin) => margin.states(margin.dollars, @base_pay)
        and @direction is not none
        and (@direction == :rose) == (@from_pay.dollars > margin.dollars)
        and (@direction == :fell) == (@from_pay.dollars < -margin.dollars)
      none => @direction is none
    }
}

fn change_view(content: Guide, comparison: Comparison) -> ChangeView {
  Comparison { scope, change } = comparison
  whole = content.ranges.get(scope) else panic("a group has at least the employers of a job in it")
  ChangeView {
    base_pay: change.base_pay,
    pay_at_base_mix: change.pay_at_base_mix,
    current_pay: change.current_pay,
    from_pay: difference(change.from_pay(), change.base_pay),
    from_mix: difference(change.from_mix(), change.base_pay),
    total: difference(change.total(), change.base_pay),
    margin: change.margin.map(margin => difference(margin, change.base_pay)),
    direction: change.direction(),
    jobs: change.jobs,
    advertisements_compared: change.advertisements,
    advertisements_in_scope: whole.advertisements,
  }
}

// `scope` and `change` are both null if no comparison passes however far the group is widened.
data ComparisonView {
  group: NamedGroup,
  base_year: Int,
  year: Int,
  scope: Scope?,
  change: ChangeView?,
}

ComparisonView is Json { writes_null = true }

// What follows a caption's first sentence.
spec fn counts_of(shown: ChangeView, base_year: Int, year: Int) -> [u8] {
  " Compares "
    + decimal_with_commas(shown.jobs)
    + (if shown.jobs == 1 { " job" } else { " jobs" })
    + " between "
    + signed_decimal(base_year)
    + " and "
    + signed_decimal(year)
    + ", covering "
    + decimal_with_commas(shown.advertisements_compared)
    + " of the "
    + decimal_with_commas(shown.advertisements_in_scope)
    + " advertisements in "
    + signed_decimal(year)
    + "."
}

fn view(edition: Edition, content: Guide, group: Group) -> ComparisonView {
  claim (result.change is none) == (content.comparison(group) is none)
  claim result.group.names(content.classification, group)
  claim result.base_year == edition.base_year and result.year == edition.year

  // A change is never sent without its scope, and is always that scope's own.
  claim if result.change is some(shown) {
    result.scope is some(scope)
      and scope.names_its_group(content.classification)
      and content.comparison(group)?.scope == scope.group()
      and content.classification.contains(scope.group(), group)
      and scope.pooled == (scope.group() != group)
      and content.changes.get(scope.group()) is some(change)
      and shown.states(change)
      and content.ranges.get(scope.group())?.advertisements == shown.advertisements_in_scope
  }

  // No change is sent with a margin that's over its edition's limit.
  claim if result.change is some(shown)
      and content.method.max_change_margin_percent is some(limit) {
    shown.margin is some(margin) and margin.dollars * 100 <= limit * shown.base_pay
  }

  // A caption gives the counts of the change beside it, and nothing is added to one that was
  // released without them.
  claim if result.change is some(shown) and result.scope is some(scope) {
    reason = if content.changes.has(group) {
      "too wide a margin"
    } else {
      "no job with enough employers in both years"
    }

    if edition.released_at is none or edition.released_with_counts {
      scope.continues(result.group, reason, counts_of(shown, result.base_year, result.year))
    } else {
      scope.continues(result.group, reason, "")
    }
  }

  empty = ComparisonView {
    group: scopes.named(content.classification, group),
    base_year: edition.base_year,
    year: edition.year,
    scope: none,
    change: none,
  }

  found = content.comparison(group) else return empty
  change = change_view(content, found)
  counts =
    Counts.comparison(change.jobs, change.advertisements_compared, change.advertisements_in_scope)
  scope = scopes.describe(edition, content, group, found.scope, counts)
  ComparisonView { ..empty, scope, change }
}

fn show(reader: Reader, request: Request, id: Str, occupation: Str, region: Str) -> ComparisonView {
  access.read_edition(reader, request, id, (edition, content) => {
    group = Group { occupation, region }
    if not content.classification.has(group) { fail error.not_found() }
    view(edition, content, group)
  })
}

data BasketJobView is Json { job: NamedGroup, base: Range, current: Range }

fn basket_page(content: Guide, wanted: Wanted) -> Page<BasketJobView> {
  // Each item names a job in the basket, and has that job's range for each year.
  claim if succeeds {
    every item in result.items {
      any entry in content.basket {
        item.job.names(content.classification, entry.job)
          and item.base == entry.base
          and item.current == entry.current
      }
    }
  }

  paging.by_position(wanted, content.basket.size, at => {
    entry = content.basket[at]
    job = scopes.named(content.classification, entry.job)
    BasketJobView { job, base: entry.base, current: entry.current }
  })
}

fn list_basket(reader: Reader, request: Request, id: Str, wanted: Wanted) -> Page<BasketJobView> {
  access.read_edition(reader, request, id, (_, content) => { basket_page(content, wanted) })
}
