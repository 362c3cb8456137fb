// What the designer is looking at, and how they can move around. It knows nothing of the screen.
import ./family { Family, PairId }
import ./filter
import ./kerning { Weight }

// This is copied for each key, so whatever is large is Frozen.
pub type App {
  pub readonly family: Frozen<Family>,
  pub readonly weight_index: Size = 0,
  pub readonly query: Text = "",
  pub is_typing: Bool = false,
  pub readonly pairs: Frozen<List<PairId>> = Frozen.of([]),
  pub selected: Size = 0,
}

pub fn App.new(take loaded: Family) -> App {
  require loaded.weights.size > 0

  var app = App { family: Frozen.of(loaded) }
  app.refresh_list()
  app
}

pub fn App.weight(self) -> read Weight { @family.weights[@weight_index] }

pub fn App.choose_weight(edit self, index: Size) {
  require index < @family.weights.size

  @weight_index = index
}

// Goes around from the last weight to the first.
pub fn App.step_weight(edit self, step: Int) {
  @choose_weight((@weight_index + step).floor_mod(@family.weights.size))
}

pub fn App.set_query(edit self, query: Str) {
  if query == @query { return }
  @query = query
  @refresh_list()
}

fn App.refresh_list(edit self) {
  @pairs = Frozen.of(filter.look_up(@family.value, @query))
  @selected = 0
}
