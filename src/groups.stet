// Groups of similar shapes. A weight has one set of them for the first letter of a pair, and
// another for the second.

// What one side of a rule names.
pub type Side = letter(Text) | group(Text)

pub Side is Shown {
  fn text(self) -> Text {
    match self {
      :letter(name) => name
      :group(name) => "@{name}"
    }
  }
}

// A designer reads an @ with more after it as a group.
pub spec fn Side.is_what_it_looks_like(self) -> Bool {
  shown = @text()
  if shown.starts_with("@") and shown != "@" { self is :group(_) }
}

pub type Groups {
  pub readonly group_of: Map<Text, Text> = Map(),
  members: Map<Text, List<Text>> = Map(),
}
  // The two maps say the same thing, so no letter is in two groups.
  claim every letter, group in @group_of { @members.has(group) and @members[group].has(letter) }
  claim every group, letters in @members {
    every letter in letters { @group_of.get(letter) == group }
  }
  claim every _, letters in @members { letters.all_distinct(letter => letter) }

pub data AlreadyGrouped { group: Text }

pub fn Groups.new() -> Groups { Groups {} }

// Fails if the letter is in another group, since its spacing would be ambiguous.
pub fn Groups.add(edit self, group: Text, letter: Text) {
  claim fails == ((old @group_of).get(letter) is some(other) and other != group)
  claim if succeeds { @group_of.get(letter) == group }
  claim every other: Text {
    other == letter or @group_of.get(other) == (old @group_of).get(other)
  }

  if @group_of.get(letter) is some(current) {
    if current != group { fail AlreadyGrouped { group: current } }
    return
  }

  @group_of[letter] = group
  @members.get_or_insert(group, []).push(letter)
}

pub spec fn Groups.includes(self, side: Side, letter: Text) -> Bool {
  match side {
    :letter(name) => name == letter
    :group(name) => @group_of.get(letter) == name
  }
}

// Returns the letters that a side stands for. A group that was never defined has none.
pub fn Groups.letters(self, side: Side) -> List<Text> {
  claim every letter: Text { result.has(letter) == @includes(side, letter) }
  claim result.all_distinct(letter => letter)

  match side {
    :letter(name) => [name]
    :group(name) => @members.get(name) else []
  }
}

// Returns the sides by which a rule could name this letter.
pub fn Groups.sides_for(self, letter: Text) -> List<Side> {
  claim every side: Side { result.has(side) == @includes(side, letter) }

  if @group_of.get(letter) is some(group) {
    [:letter(letter), :group(group)]
  } else {
    [:letter(letter)]
  }
}

test "a letter can be listed twice in a group, but can't be in two groups" {
  var groups = Groups.new()
  for letter in ["o", "e", "o"] { groups.add("round", letter) }
  expect groups.add("flat", "e") fails AlreadyGrouped { group: "round" }
  expect groups.letters(:group("round")) == ["o", "e"]
  expect groups.letters(:group("flat")).is_empty()
}
