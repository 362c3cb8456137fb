// What the designer is looking at, and how they can move around. It knows nothing of the screen.
import ./causes { Cause }
import ./family { Family, PairId }
import ./filter
import ./kerning { Pair, Rule, Weight }
import ./lists { ListChoice, Rows, Tab }
import ./redundancy { FullListRow, ShortListRow }
import ./words

// True if the exception governs this pair, or else governs none and covers this one.
pub spec fn is_shown_by(exception: Rule, weight: Weight, pair: Pair) -> Bool {
  if any other: Pair { weight.winner(other) == exception } {
    weight.winner(pair) == exception
  } else {
    weight.covers(exception, pair)
  }
}

// True if `opened` is a pair that shows the exception, and its weight, or is none for lack of one.
pub spec fn opens_exception(
  opened: (Pair, Size)?,
  within: Family,
  weight_index: Size,
  exception: Rule,
) -> Bool {
  weight = within.weights.get(weight_index) else return false
  if opened is some((pair, at)) {
    at == weight_index and is_shown_by(exception, weight, pair)
  } else {
    every pair: Pair { not is_shown_by(exception, weight, pair) }
  }
}

// This is copied for each key, so whatever is large is Frozen.
pub type App {
  pub readonly family: Frozen<Family>,
  full_list: Frozen<List<FullListRow>>,
  // These aren't found until their list is shown, so that they don't slow the start.
  known_cause_list: Frozen<List<Frozen<Cause>>>? = none,
  known_short_list: Frozen<List<ShortListRow>>? = none,
  pub readonly choice: ListChoice = ListChoice {},
  pub readonly weight_index: Size = 0,
  // Keys go to the word on its tab, and to the filter's query on the others.
  pub is_typing: Bool = false,
  pub is_help_open: Bool = false,
  pub readonly rows: Frozen<Rows>,
  pub selected: Size = 0,
  // Its pairs are on the screen, until one of them is opened.
  pub readonly opened_cause: CausePage? = none,
  // Each of these was opened from the one before it. The last is on the screen.
  pub readonly opened: List<Page> = [],
}
  claim @weight_index < @family.weights.size
  claim @full_list.value == redundancy.full_list(@family.weights)
  claim if @known_cause_list is some(known) { known.value == causes.find(@family.value) }
  claim if @known_short_list is some(known) {
    known.value == redundancy.short_list(@family.weights)
  }
  claim @rows.value.is_list_for(@choice, @family.value, @full_list.value)
  claim every page in @opened { page.is_true_of(@family.value) }
  claim if @opened.last() is some(page) { page.weight_index == @weight_index }

// An opened cause. `selected` is a row of its pairs.
pub data CausePage { cause: Frozen<Cause>, selected: Size = 0 }

// An opened pair. `others` are the other pairs that its winning rule governs in that weight.
pub data Page { pair: Pair, weight_index: Size, others: Frozen<List<PairId>>, selected: Size = 0 }

pub spec fn Page.is_true_of(self, within: Family) -> Bool {
  @weight_index < within.weights.size
    and are_other_pairs(@others.value, within.letters, within.weights[@weight_index], @pair)
}

// True if `ids` has each other pair that shares this one's winning rule, once, and nothing else.
pub spec fn are_other_pairs(ids: [PairId], letters: [Text], weight: Weight, pair: Pair) -> Bool {
  every id in ids { id.is_within(letters) }
    and every later in 0..ids.size {
      every at in 0..later {
        letters[ids[at].first] != letters[ids[later].first]
          or letters[ids[at].second] != letters[ids[later].second]
      }
    }
    and every other: Pair {
      ids.any(id => id.stands_for(letters, other))
        == (other != pair and weight.winner(pair) is some(rule) and weight.winner(other) == rule)
    }
}

pub fn App.new(take loaded: Family) -> App {
  require loaded.weights.size > 0

  full_list = Frozen.of(redundancy.full_list(loaded.weights))
  rows = Frozen.of(Rows.pairs(loaded.kerned))
  App { family: Frozen.of(loaded), full_list, rows }
}

pub fn App.weight(self) -> read Weight { @family.weights[@weight_index] }

pub fn App.choose_weight(edit self, index: Size) {
  require index < @family.weights.size

  if index == @weight_index { return }
  @weight_index = index
  if edit @opened.last() is some(page) { page = Page.new(@family.value, index, page.pair) }
}

// Goes around from the last weight to the first.
pub fn App.step_weight(edit self, step: Int) {
  @choose_weight((@weight_index + step).floor_mod(@family.weights.size))
}

pub fn App.choose_tab(edit self, tab: Tab) {
  @opened.clear()
  @opened_cause = none
  if tab == @choice.tab { return }
  @is_typing = false
  @show_list(ListChoice { ..@choice, tab })
}

pub fn App.switch_redundant_list(edit self) {
  @show_list(ListChoice { ..@choice, wants_short_list: not @choice.wants_short_list })
}

pub fn App.start_filter(edit self) {
  @choose_tab(if @choice.tab is :word { :pairs } else { @choice.tab })
  @is_typing = true
}

pub fn App.start_word(edit self) {
  @choose_tab(:word)
  @is_typing = true
}

pub fn App.set_word(edit self, word: Str) {
  if word == @choice.word { return }
  @show_list(ListChoice { ..@choice, word })
}

pub fn App.set_query(edit self, query: Str) {
  if query == @choice.query { return }
  @show_list(ListChoice { ..@choice, query })
}

fn App.show_list(edit self, take choice: ListChoice) {
  query = filter.read_query(choice.query)
  @rows = Frozen.of(match choice.kind() {
    :pairs => :pairs(filter.look_up(@family.value, query))
    :word => :pairs(words.pairs(@family.value, choice.word))
    :flips => :pairs(filter.kept_pairs(@family.value, @family.flipping, query))
    :full_list => :full_list(filter.kept_in_full_list(@family.weights, @full_list.value, query))
    :short_list => {
      whole = @whole_short_list()
      :short_list(filter.kept_in_short_list(@family.weights, whole.value, query))
    }
    :causes => {
      whole = @whole_cause_list()
      :causes(filter.kept_causes(@family.value, whole.value, query))
    }
  })

  @choice = choice
  @selected = 0
}

fn App.whole_cause_list(edit self) -> Frozen<List<Frozen<Cause>>> {
  found = @known_cause_list else Frozen.of(causes.find(@family.value))
  @known_cause_list = found
  found
}

fn App.whole_short_list(edit self) -> Frozen<List<ShortListRow>> {
  found = @known_short_list else Frozen.of(redundancy.short_list(@family.weights))
  @known_short_list = found
  found
}

fn other_pairs(within: Family, weight: Weight, pair: Pair) -> List<PairId> {
  claim are_other_pairs(result, within.letters, weight, pair)

  rule = weight.winner(pair) else return []
  others = weight.governed_pairs(rule).filter(other => other != pair)
  var ids = others.map(other => within.id_of(other))
  prove are_other_pairs(ids, within.letters, weight, pair)
  ids.sort_by(id => (id.first, id.second))
  ids
}

fn Page.new(within: Family, weight_index: Size, pair: Pair) -> Page {
  others = other_pairs(within, within.weights[weight_index], pair)
  Page { pair, weight_index, others: Frozen.of(others) }
}

fn App.open(edit self, pair: Pair) { @opened.push(Page.new(@family.value, @weight_index, pair)) }

// Returns the pair that the selected row opens, and in which weight.
pub fn App.selected_pair(self) -> (Pair, Size)? {
  claim if @rows.value is :full_list(listed) and listed.get(@selected) is some(row) {
    opens_exception(result, @family.value, row.weight_index, row.rule)
  }

  claim if @rows.value is :short_list(listed) and listed.get(@selected) is some(row) {
    row.weight_indexes.first() is some(first)
      and opens_exception(result, @family.value, first, row.rule)
  }

  match @rows.value {
    :pairs(pairs) => (@family.pair(try pairs.get(@selected)), @weight_index)
    :full_list(listed) => {
      row = try listed.get(@selected)
      pair_to_show(@family.value, row.weight_index, row.rule)
    }
    :short_list(listed) => {
      row = try listed.get(@selected)
      pair_to_show(@family.value, row.weight_indexes[0], row.rule)
    }
    :causes(_) => none
  }
}

// Returns a pair that the exception governs in that weight, or failing that, one that it covers.
fn pair_to_show(within: Family, weight_index: Size, exception: Rule) -> (Pair, Size)? {
  claim opens_exception(result, within, weight_index, exception)

  weight = within.weights[weight_index]
  covered = weight.covered_pairs(exception)
  pair = covered.first_where(one => weight.winner(one) == exception) else try covered.first()
  (pair, weight_index)
}

pub fn App.can_open_selected(self) -> Bool {
  @selected_cause() is not none or @selected_pair() is not none
}

fn App.selected_cause(self) -> Frozen<Cause>? {
  :causes(listed) = @rows.value else return none
  listed.get(@selected)
}

pub fn App.open_selected(edit self) {
  if @selected_cause() is some(cause) {
    @choose_weight(cause.flip.suspect())
    @opened_cause = CausePage { cause }
    return
  }

  (pair, weight_index) = @selected_pair() else return
  @choose_weight(weight_index)
  @open(pair)
}

pub fn App.select_in_cause(edit self, row: Size) {
  edit page = @opened_cause else panic("a cause is open")
  page.selected = row
}

pub fn App.open_in_cause(edit self) {
  page = @opened_cause else panic("a cause is open")
  @open(@family.pair(page.cause.pairs[page.selected]))
}

pub fn App.select_other(edit self, row: Size) {
  edit page = @opened.last() else panic("a pair is open")
  page.selected = row
}

pub fn App.open_other(edit self) {
  page = @opened.last() else panic("a pair is open")
  @open(@family.pair(page.others[page.selected]))
}

// Returns to the pair before, in the weight that it was showing, or else to the opened cause, or
// else to the list.
pub fn App.go_back(edit self) {
  if @opened.pop() is none { @opened_cause = none }
  if @opened.last() is some(page) { @weight_index = page.weight_index }
}
