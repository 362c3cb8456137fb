// The lists that the designer can choose from, and the rows that belong in each.
import ./causes { Cause }
import ./family { Family, PairId }
import ./redundancy { FullListRow, ShortListRow }

pub table Tab | key: Char | title: Str {
  pairs       | '1'       | "Pairs"
  word        | '2'       | "Word"
  flips       | '3'       | "Flips"
  redundant   | '4'       | "Redundant"
  causes      | '5'       | "Causes"
}

const nothing_flips = "No pair is tightened in one weight and loosened in another."

// Each tab has one list, except Redundant, which has the full list and the short list.
pub table ListKind | when_empty: Str {
  pairs            | "This family has no kerned pairs."
  word             | "Each pair of neighboring letters in the word will be listed here."
  flips            | nothing_flips
  full_list        | "No exception is redundant."
  short_list       | "No exception is redundant in every weight that has it."
  causes           | nothing_flips
}

// All that decides which rows are listed. Each part is remembered while another tab is shown.
pub data ListChoice {
  tab: Tab = :pairs,
  wants_short_list: Bool = false,
  query: Text = "",
  word: Text = "",
}

pub fn ListChoice.kind(self) -> ListKind {
  match @tab {
    :pairs => :pairs
    :word => :word
    :flips => :flips
    :redundant => if @wants_short_list { :short_list } else { :full_list }
    :causes => :causes
  }
}

pub type Rows =
  | pairs(List<PairId>)
  | full_list(List<FullListRow>)
  | short_list(List<ShortListRow>)
  | causes(List<Frozen<Cause>>)

// A filter can only leave rows out. With no filter, the whole list is there.
spec fn is_filtered<T: Exact>(listed: [T], whole: [T], query: Str) -> Bool {
  if query.is_empty() {
    listed == whole
  } else {
    every row in listed { whole.has(row) }
  }
}

// This says nothing about which pairs a word has.
pub spec fn Rows.is_list_for(
  self,
  choice: ListChoice,
  within: Family,
  full_list: [FullListRow],
) -> Bool {
  query = choice.query
  match choice.tab {
    :pairs => self is :pairs(ids) and if query.is_empty() { ids == within.kerned }
    :word => self is :pairs(_)
    :flips => self is :pairs(ids) and is_filtered(ids, within.flipping, query)
    :redundant if choice.wants_short_list => self is :short_list(listed)
      and is_filtered(listed, redundancy.short_list(within.weights), query)
    :redundant => self is :full_list(listed) and is_filtered(listed, full_list, query)
    :causes => self is :causes(listed) and is_filtered(listed, causes.find(within), query)
  }
}
