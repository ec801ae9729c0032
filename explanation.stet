// The reasons for a pick, as data and in words.

import unicode

// Why a leaf was picked. There's a step for each branch on the way down from the root, and a last
// one that chooses the own leaves of the branch that was reached. Of those, this leaf was the
// unseen one with the best rank. Every number is from just before the pick.
pub data Explanation { steps: List<Step>, rank: Int }

// A choice among siblings. The totals cover those that still had leaves, including the chosen one.
pub data Step {
  chosen: Standing,
  reason: Reason,
  total_weight: i128,
  total_seen: Int,
  total_carried: Int = 0,
  exhausted_count: Int,  // The siblings whose leaves had all been seen or picked.

  // Whether shares were lowered, so that no sibling was more than one pick behind. Each was then
  // its weight times the least (seen + carried + 1) / weight of those that still had leaves.
  is_capped: Bool = false,
}

pub type Reason =
  | furthest_behind(Standing)  // This holds the runner-up.
  | won_tie(Standing)          // This holds one that was as far behind, but lost the tie.
  | only_one_left

// How one sibling stood. A tie goes to the one with less still to make up for, which is its excess
// less what it carried.
pub data Standing {
  branch: Text?,  // Its name, or none for the parent's own leaves.
  weight: Int,
  seen: Int,  // Its leaves that were seen before, or had been picked since.
  unseen: Int,
  past_picks: Int = 0,
  excess: Int = 0,   // Those of its past picks that it has to make up for.
  carried: Int = 0,  // The part of its excess that counted for this pick.

  // The lowest rank of its leaves, seen or not. This settles a tie that history doesn't, and if
  // it's equal too, the leaf that was added first does.
  best_rank: Int,

  // Its share, less what it had seen and carried. The share is (total_seen + total_carried + 1) *
  // weight / total_weight, unless shares were capped. This is at most 1, and negative for one
  // that's ahead. It's rounded, but the choice is made exactly.
  behind: F64,
}

// The path of the branch that holds the leaf.
pub fn Explanation.path(self) -> List<Text> { @steps.filter_map(step => step.chosen.branch) }

// There's a line for each step, and one for the leaf.
pub Explanation is Shown {
  fn text(self) -> Text {
    var lines = List<Text>()
    for step in @steps {
      is_leaves = step.chosen.branch is none
      had_siblings = step.reason is not :only_one_left or step.exhausted_count > 0
      if not is_leaves or had_siblings { lines.push("{step}") }
      if is_leaves {
        lines.push("rank {@rank}: first of {step.chosen.unseen.with_noun("leaf", "leaves")} left")
      }
    }

    lines.join("\n")
  }
}

pub Step is Shown {
  fn text(self) -> Text {
    carried = if @total_carried > 0 {
      ", carried {@chosen.carried} of {@total_carried}"
    } else {
      ""
    }

    standing = "{@chosen.behind_in_words()} (weight {@chosen.weight} of {@total_weight}, "
      + "seen {@chosen.seen} of {@total_seen}{carried})"

    why = match @reason {
      :furthest_behind(runner_up) =>
        "{standing}; next was {runner_up.label()}, {runner_up.behind_in_words()}"
      :won_tie(runner_up) if @chosen.to_make_up() < runner_up.to_make_up() => {
        "{standing}; won a tie with {runner_up.label()} by having less still to make up for, "
          + "{@chosen.to_make_up()} against {runner_up.to_make_up()}"
      }
      :won_tie(runner_up) if @chosen.best_rank == runner_up.best_rank => {
        "{standing}; won a tie with {runner_up.label()}, "
          + "whose best leaf has the same rank but was added later"
      }
      :won_tie(runner_up) => "{standing}; won a tie with {runner_up.label()} by rank"
      :only_one_left => "the only one with leaves left"
    }

    line = "{@chosen.label()}: {why}{if @is_capped { "; shares were capped" } else { "" }}"
    if @exhausted_count == 0 { return line }
    "{line}; {@exhausted_count.with_noun("sibling", "siblings")} had run out"
  }
}

fn Standing.to_make_up(self) -> Int { @excess - @carried }

const own_leaves_label = "(own leaves)"

fn Standing.label(self) -> Text {
  name = @branch else return own_leaves_label
  if is_easily_misread(name) { quoted(name) } else { name }
}

// A name may be any text, and may come from someone who wants to mislead the reader.
fn is_easily_misread(name: Str) -> Bool {
  name.is_empty()
    or name != name.trim()
    or name == own_leaves_label
    or name.chars.any(char => char is ':' | ';' | ',' | '"' or needs_escaping(char))
}

// Whether a character could upset a terminal, pass for a plain space or not show at all.
fn needs_escaping(char: Char) -> Bool {
  char.is_unsafe_to_print()
    or (char.is_space() and char != ' ')
    or unicode.is_default_ignorable(char)
}

// `json.quote` won't do, since it lets direction marks and some control characters through.
fn quoted(name: Str) -> Text {
  var inside = ""
  for char in name.chars {
    if needs_escaping(char) {
      inside.add("\\u\{{Int(char).hex(1)}}")
    } else {
      if char is '"' | '\\' { inside.push('\\') }
      inside.push_char(char)
    }
  }

  "\"{inside}\""
}

fn Standing.behind_in_words(self) -> Text {
  "{@behind.abs().to_fixed(2)} {if @behind < 0.0 { "ahead" } else { "behind" }}"
}
