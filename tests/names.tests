// Whatever its branches are called, a printed explanation tells its reader which they are, and a
// name can't pass for any of the words around it.

import spread { Tree }
import ./helpers { explained, step_of, tree_of }

// A name is made of any text, of the explanation's own words, and of what upsets a terminal.
type Piece = any_text(Text) | any_char(Char) | awkward(u8)
type Pieces = List<Piece> where it.size <= 4

const awkward: List<Text> = [
  "(own leaves)",
  " by rank",
  " by having less still to make up for",
  ": ",
  "; ",
  ", ",
  " ",
  "\"",
  "\\",
  "\\u\{a}",
  "\n",
  "\r",
  "\u{1b}",
  "\u{85}",
  "\u{2028}",
  "\u{202e}",
  "\u{a0}",
  "\u{200d}",
]

// These are written out from Unicode 17, so that the tests don't rely on what the code does.
table is_hidden(code: Int) -> Bool {
  // White_Space, but for the plain space.
  0x9..=0xd or 0x85 or 0xa0 or 0x1680 or 0x2000..=0x200a => true
  0x2028 or 0x2029 or 0x202f or 0x205f or 0x3000 => true

  // Default_Ignorable_Code_Point.
  0xad or 0x34f or 0x61c or 0x115f or 0x1160 or 0x17b4 or 0x17b5 or 0x180b..=0x180f => true
  0x200b..=0x200f or 0x202a..=0x202e or 0x2060..=0x206f or 0x3164 or 0xfe00..=0xfe0f => true
  0xfeff or 0xffa0 or 0xfff0..=0xfff8 or 0x1bca0..=0x1bca3 or 0x1d173..=0x1d17a => true
  0xe0000..=0xe0fff => true
  else              => false
}

fn name_of(pieces: Pieces) -> Text {
  parts = pieces.map(piece => match piece {
    :any_text(text) => text
    :any_char(char) => "{char}"
    :awkward(n) => awkward[Int(n) % awkward.size]
  })

  parts.join("")
}

type Win = by_weight | by_history | by_rank | by_order

// Explains a pick from the first of two branches.
fn explanation(first: Str, second: Str, win: Win) -> Text {
  var tree = Tree<Int>.new()
  tree.add([first], 1)
  tree.add([second], 2, rank: if win is :by_rank { 1 } else { 0 })
  if win is :by_weight { tree.set_weight([first], 2) }
  if win is :by_history {
    // Both then have had one pick.
    tree.add([first], 0, is_seen: true)
    tree.add_past_picks([second], 5)
  }

  var picker = tree.picker()
  (_, why) = picker.next_explained() else panic("the tree has leaves")
  "{why}"
}

test "any names can be read back from an explanation" (first: Pieces, second: Pieces, win: Win) {
  expect_readable(name_of(first), name_of(second), win)
}

test "each awkward name can be read back from an explanation" {
  name = awkward[each(0..awkward.size)]
  expect_readable(name, "plain", each(Win.all))
  expect_readable("plain", name, each(Win.all))
}

test "a name that could be misread is quoted in an explanation" {
  (name, shown) = each(
    ("(own leaves)", `"(own leaves)"`),
    ("", `""`),
    ("x\nrank 0: first of 1 leaf left", `"x\u{a}rank 0: first of 1 leaf left"`),
    ("\u{1b}[2K", `"\u{1b}[2K"`),
    ("shirts, tops", `"shirts, tops"`),
    ("café au lait", "café au lait"),
  )

  var tree = Tree<Text>.new()
  tree.add([name], "inside", rank: 1)
  tree.add([], "loose", rank: 2)
  var picker = tree.picker()
  expect explained(edit picker) == """
    inside
    {shown}: 0.50 behind (weight 1 of 2, seen 0 of 0); won a tie with (own leaves) by rank
    rank 1: first of 1 leaf left
    """
}

test "a backslash alone doesn't get a name quoted" {
  expect "{step_of(tree_of([(`a\b`, 1), (`c"\d`, 1)]), pick: 1)}"
    == `a\b: 0.50 behind (weight 1 of 2, seen 0 of 0); won a tie with "c\"\\d", `
      + "whose best leaf has the same rank but was added later"
}

test "a name can't pass for another, or for nothing, by a character that can't be seen" {
  (name, shown) = each(
    ("(own\u{a0}leaves)", `"(own\u{a0}leaves)"`),
    ("(own leaves)\u{200b}", `"(own leaves)\u{200b}"`),
    ("\u{200b}", `"\u{200b}"`),
    ("\u{3000}", `"\u{3000}"`),
    ("\u{3164}", `"\u{3164}"`),
    ("\u{a0}hats", `"\u{a0}hats"`),
    ("ha\u{ad}ts", `"ha\u{ad}ts"`),
    ("👩\u{200d}💻", `"👩\u{200d}💻"`),
    ("café", "café"),
    ("帽子", "帽子"),
    ("wool socks", "wool socks"),
    ("s\u{43e}cks", "s\u{43e}cks"),  // That's a Cyrillic o.
  )

  win = each(Win.all)
  expect explanation(name, "plain", win) == explanation("NAME", "plain", win).replace("NAME", shown)
  expect explanation("plain", name, win) == explanation("plain", "NAME", win).replace("NAME", shown)
}

test "every character that can't be seen is written by its number, and the data keeps it" {
  for code in 0..=0x10ffff {
    if not is_hidden(code) { continue }
    char = Char.of(u32(code)) else panic("none is a surrogate")
    for name in ["{char}", "{char}a", "a{char}b", "a{char}"] {
      expect_readable(name, "plain", :by_weight)
    }

    var tree = Tree<Int>.new()
    tree.add(["{char}"], 1)
    var picker = tree.picker()
    expect picker.next_explained() is some((_, why)) and why.path() == ["{char}"]
  }
}

test "no other character that's safe to print gets a name quoted, but for punctuation" {
  var name = ""
  for code in 0..=0x10ffff {
    char = Char.of(u32(code)) else continue
    if is_hidden(code) or char.is_unsafe_to_print() or char is ':' | ';' | ',' | '"' { continue }
    name.push_char(char)
  }

  is_bare = explanation("a{name}", "plain", :by_weight).starts_with("a{name}: ")
  expect is_bare
}

fn expect_readable(first: Str, second: Str, win: Win) {
  if first == second { return }

  // Everything but the names is as it would be with plain ones.
  plain = explanation("FIRST", "SECOND", win)
  (between, after) = plain.trim_prefix("FIRST").cut_text("SECOND")
  text = explanation(first, second, win)
  names = text.strip_suffix(after else panic("it names both")) else panic("the end has changed")
  (shown_first, shown_second) = names.cut_text(between)
  expect read_name(shown_first) == first
  expect shown_second is some(shown) and read_name(shown) == second
}

// Returns none if a reader couldn't tell that this is one branch's name, and where it ends.
fn read_name(shown: Str) -> Text? {
  if shown.chars.any(char => char.is_unsafe_to_print() or is_hidden(Int(char))) { return none }
  if shown.strip_prefix("\"") is some(rest) { return unescape(try rest.strip_suffix("\"")) }
  if shown.is_empty() or shown != shown.trim() or shown == "(own leaves)" { return none }
  if shown.chars.any(char => char is ':' | ';' | ',' | '"') { return none }
  Text(shown)
}

// Reads the inside of a string that's written as in Stet.
fn unescape(inside: Str) -> Text? {
  var name = "", rest = inside
  while rest.next_char() is some(char) {
    if char == '"' { return none }
    if char != '\\' {
      name.push_char(char)
    } else if rest.strip_prefix("u\{") is some(code) {
      (digits, after) = code.cut('}')
      name.push_char(try Char.of(u32(try digits.parse_digits(16))))
      rest = try after
    } else {
      name.push_char(try rest.next_char())
    }
  }

  name
}
