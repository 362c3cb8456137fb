// What the designer is looking at, and how they can move around. It knows nothing of the screen.
import ./family { Family, PairId }
import ./filter
import ./kerning { Pair, Weight }

pub table Tab | key: Char | title: Str | when_empty: Str {
  pairs       | '1'       | "Pairs"    | "This family has no kerned pairs."
  flips       | '2'       | "Flips"    | "No pair is tightened in one weight and loosened in another."
}

// This is copied for each key, so whatever is large is Frozen.
pub type App {
  pub readonly family: Frozen<Family>,
  pub readonly tab: Tab = :pairs,
  pub readonly weight_index: Size = 0,
  pub readonly query: Text = "",
  pub is_typing: Bool = false,
  pub readonly pairs: Frozen<List<PairId>> = Frozen.of([]),
  pub selected: Size = 0,
  // Each of these was opened from the one before it. The last is on the screen.
  pub readonly opened: List<Page> = [],
}

// An opened pair. `others` are the other pairs that its winning rule governs in that weight.
pub data Page { pair: Pair, weight_index: Size, others: Frozen<List<PairId>>, selected: Size = 0 }

pub fn App.new(take loaded: Family) -> App {
  require loaded.weights.size > 0

  var app = App { family: Frozen.of(loaded) }
  app.refresh_list()
  app
}

pub fn App.weight(self) -> read Weight { @family.weights[@weight_index] }

pub fn App.choose_weight(edit self, index: Size) {
  require index < @family.weights.size

  if index == @weight_index { return }
  @weight_index = index
  if @opened.pop() is some(page) { @open(page.pair) }
}

// Goes around from the last weight to the first.
pub fn App.step_weight(edit self, step: Int) {
  @choose_weight((@weight_index + step).floor_mod(@family.weights.size))
}

pub fn App.choose_tab(edit self, tab: Tab) {
  @opened.clear()
  if tab == @tab { return }
  @tab = tab
  @refresh_list()
}

pub fn App.start_filter(edit self) {
  @opened.clear()
  @is_typing = true
}

pub fn App.set_query(edit self, query: Str) {
  if query == @query { return }
  @query = query
  @refresh_list()
}

fn App.refresh_list(edit self) {
  @pairs = Frozen.of(match @tab {
    :pairs => filter.look_up(@family.value, @query)
    :flips => filter.pairs(@family.value, @family.flipping, @query)
  })

  @selected = 0
}

fn App.open(edit self, pair: Pair) {
  weight = @weight()
  governed = weight.winner(pair).map(rule => weight.governed_pairs(rule)) else []
  var others = governed.filter(other => other != pair).map(other => @family.id_of(other))
  others.sort_by(id => (id.first, id.second))
  @opened.push(Page { pair, weight_index: @weight_index, others: Frozen.of(others) })
}

pub fn App.open_selected(edit self) { @open(@family.pair(@pairs[@selected])) }

pub fn App.select_other(edit self, row: Size) {
  edit page = @opened.last() else panic("a pair is open")
  page.selected = row
}

pub fn App.open_other(edit self) {
  page = @opened.last() else panic("a pair is open")
  @open(@family.pair(page.others[page.selected]))
}

// Returns to the pair before, in the weight that it was showing, or else to the list.
pub fn App.go_back(edit self) {
  _ = @opened.pop()
  if @opened.last() is some(page) { @weight_index = page.weight_index }
}
