// The stored data, and the rules that every change to it has to pass.
import time
import server/saved_state { Tx }
import server/store
import ./access { Role }
import ./guide { Guide }
import ./hierarchy { Code, Kind, Name, Node }
import ./limits { has_no_controls, has_plausible_ends, limits_weight }
import ./pay { Pay }

// The name of the node's Kind, and its code.
pub type NodeKey = (Text, Text)

pub data NodeIndexes { parent: store.Index<NodeKey> }

pub NodeIndexes is store.Indexes<NodeKey, Node> {
  fn add_keys(edit self, key: NodeKey, node: Node) {
    if node.parent is some(parent) { @parent.add((key.0, parent)) }
  }
}

pub data Advertisement {
  employer: Code,
  occupation: Code,
  region: Code,
  posted_on: time.Date,
  pay: Pay,
}

pub fn Advertisement.code_in(self, kind: Kind) -> Str {
  match kind {
    :occupations => @occupation
    :regions => @region
    :employers => @employer
  }
}

pub data AdvertisementIndexes { year: store.Index<Int>, node: store.Index<NodeKey> }

pub AdvertisementIndexes is store.Indexes<Text, Advertisement> {
  fn add_keys(edit self, _id: Text, advertisement: Advertisement) {
    claim every year: Int {
      @year.has(year) == ((old @year).has(year) or year == advertisement.posted_on.year)
    }

    @year.add(advertisement.posted_on.year)
    for kind in Kind.all { @node.add((kind.name, advertisement.code_in(kind))) }
  }
}

pub data Edition {
  title: Name,
  year: Int,
  base_year: Int,
  drafted_at: Moment,
  released_at: Moment? = none,

  // It's false for a draft, and for an edition that was released before captions gave counts.
  released_with_counts: Bool = false,
}

pub fn Edition.is_released(self) -> Bool { @released_at is not none }

// Captions are written as they're read, so a released edition has to get the kind that it had then.
pub fn Edition.captions_give_counts(self) -> Bool { not @is_released() or @released_with_counts }

pub data EditionIndexes { released_at: store.Index<Moment> }

pub EditionIndexes is store.Indexes<Text, Edition> {
  fn add_keys(edit self, _id: Text, edition: Edition) {
    if edition.released_at is some(moment) { @released_at.add(moment) }
  }
}

pub type State {
  pub nodes: store.Table<NodeKey, Node, store.InMemory, NodeIndexes> = store.Table(),

  // By the job board's own id.
  pub advertisements: store.Table<Text, Advertisement, store.InMemory, AdvertisementIndexes> =
    store.Table(),

  // An edition and its guide have the same id. The guide is large, so it has a row of its own.
  pub editions: store.Table<Text, Edition, store.InMemory, EditionIndexes> = store.Table(),
  pub guides: store.Table<Text, Frozen<Guide>> = store.Table(),
}

pub State is store.Tables

pub fn State.guide_of(self, id: Str) -> Frozen<Guide> {
  @guides.get(id) else panic("each edition has a guide")
}

pub const database = saved_state.Database<State>.new()

pub State is saved_state.Stored {
  keeps_members = true

  fn rules(before: State, after: State, edit tx: Tx) {
    // A new table won't compile until it's listed here.
    State { nodes, advertisements, editions, guides } = after

    parents_exist = nodes.all_changes(before.nodes, (key, _, changed) => match changed {
      some(node) => node.parent is not some(parent) or nodes.has((key.0, parent))
      none => nodes.count_by(it => it.parent, key) == 0
    })

    tx.guard_rule("every node's parent exists", parents_exist)

    codes_exist = advertisements.all_changes(before.advertisements, (_, _, changed) => {
      advertisement = changed else return true
      Kind.all.all(kind => nodes.has((kind.name, advertisement.code_in(kind))))
    })

    used_nodes_stay = nodes.all_changes(before.nodes, (key, _, changed) => {
      changed is not none or advertisements.count_by(it => it.node, key) == 0
    })

    tx.guard_rule("an advertisement's codes are defined", codes_exist and used_nodes_stay)

    // Limits are on the values that a change brings in, since older rows may be outside them.
    plausible = advertisements.all_new_values(
      before.advertisements,
      it => it.pay,
      pay => has_plausible_ends(pay),
    )
    kept_plausible = tx.keeps_rule("new pay is plausible", plausible)
    proved require kept_plausible

    limited = guides.all_new_values(before.guides, it => it.method, method => limits_weight(method))
    kept_limited = tx.keeps_rule("a new guide limits each employer's weight", limited)
    proved require kept_limited

    printable = nodes.all_new_values(before.nodes, it => it.name, name => has_no_controls(name))
      and editions.all_new_values(before.editions, it => it.title, title => has_no_controls(title))
    kept_printable = tx.keeps_rule("a new name or title has no control characters", printable)
    proved require kept_printable

    paired = editions.all_changes(before.editions, (id, _, _) => editions.has(id) == guides.has(id))
      and guides.all_changes(before.guides, (id, _, _) => editions.has(id) == guides.has(id))
    kept_paired = tx.keeps_rule("each edition has a guide", paired)
    proved require kept_paired

    releases_stay = editions.all_old_rows(before.editions, edition => not edition.is_released())
    kept_releases_stay = tx.keeps_rule("a released edition never changes", releases_stay)
    proved require kept_releases_stay

    guides_stay = guides.all_changes(before.guides, (_, old_guide, new_guide) => {
      old_guide is none or new_guide is none
    })

    kept_guides_stay = tx.keeps_rule("a guide is never edited", guides_stay)
    proved require kept_guides_stay

    by_editor = editions.all_changes(before.editions, (_, _, changed) => {
      changed?.released_at is none or tx.role >= Role.editor.rank
    })

    tx.guard_rule("only an editor releases an edition", by_editor)
  }
}
