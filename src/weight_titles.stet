// Fits the weights' names into a table.
import unicode
import ./kerning { Weight }

// Returns what a table calls each weight. A name that's cut could look like another, so it gets the
// weight's number, and keeps its end, where names differ most.
pub fn fitted(weights: [Weight], screen_width: Size) -> List<Text> {
  max_width = screen_width / 3
  List.filled_by(weights.size, at => {
    name = weights[at].name
    if unicode.display_width(name) <= max_width { return name }
    number = "#{at + 1}"
    number + unicode.truncate_start(name, max_width - number.size)
  })
}
