// Which names read the same. These ask `State.rules`, which every saved name has to pass.
import server/saved_state
import ./roles { Role }
import ./state { Person, State }

// Whether a trainer may add someone called `second`, once there's someone called `first`.
fn may_both_be_named(first: Str, second: Str) -> Bool {
  var before = State {}
  before.people.put("asha", Person { name: first, is_learning: true })
  var after = copy before, tx = saved_state.fake_tx("me", Moment.epoch(), Role.trainer.rank())
  after.people.put("cy", Person { name: second, is_learning: true })
  saved_state.run_rules(before, after, edit tx)
  tx.broken_rule is none
}

test "names are the same unless they differ in something that can be seen" {
  // A name that's pasted from a phone's contacts or from a spreadsheet often has some of these.
  gap = each(" ", "  ", "\t", "\n", "\u{a0}", "\u{3000}", " \u{200b} ")
  hidden = each("", "\u{ad}", "\u{200b}", "\u{200e}", "\u{202a}", "\u{feff}")
  ending = each("ir", "IR", "yr", "\u{ef}r", "ir 2")
  other = "{hidden}Asha{gap}Na{hidden}{ending}{gap}{hidden}"
  expect may_both_be_named("Asha Nair", other) == (ending is not "ir" | "IR")
}

// Each row has the ways to type one letter, which isn't any other row's.
const spellings: List<List<Text>> = [
  ["", "\u{200b}", "\u{200d}"],
  [" ", "  ", "\u{a0}", "\u{2800}", " \u{2800}\u{200b}\u{2800}"],
  ["i", "I", "ı", "İ", "I\u{307}", "i\u{307}", "I\u{200b}\u{307}"],
  ["í", "Í", "ı\u{301}", "İ\u{301}"],
  ["ị", "Ị", "ı\u{323}", "İ\u{323}", "I\u{323}\u{307}"],
  ["l", "L"],
  ["z", "Z"],
  ["ż", "Ż", "z\u{307}"],
  ["a", "A"],
  ["â", "Â", "a\u{302}"],

  // These are Cyrillic, and look like a and i.
  ["\u{430}", "\u{410}"],
  ["\u{456}", "\u{406}"],

  // These are Malayalam's na, and then its nine chillus.
  ["\u{d28}"],
  ["\u{d54}", "\u{d2e}\u{d4d}\u{200d}"],
  ["\u{d55}", "\u{d2f}\u{d4d}\u{200d}"],
  ["\u{d56}", "\u{d34}\u{d4d}\u{200d}"],
  ["\u{d7a}", "\u{d23}\u{d4d}\u{200d}"],
  ["\u{d7b}", "\u{d28}\u{d4d}\u{200d}", "\u{d28}\u{d4d}"],
  ["\u{d7c}", "\u{d30}\u{d4d}\u{200d}"],
  ["\u{d7d}", "\u{d32}\u{d4d}\u{200d}"],
  ["\u{d7e}", "\u{d33}\u{d4d}\u{200d}"],
  ["\u{d7f}", "\u{d15}\u{d4d}\u{200d}"],
]

test "two names are the same just when their letters are, however those are typed" {
  (row, end) = (each(0..spellings.size), each("", "\u{2800}"))
  for typed in spellings[row] {
    for other_row, others in spellings {
      for other in others {
        expect may_both_be_named("Mi{typed}n", "{end}Mi{other}n{end}") == (other_row != row)
      }
    }
  }
}

test "nobody is given a name in which nothing can be seen" {
  (row, gaps) = (each(0..spellings.size), spellings[0] + spellings[1])
  for typed in spellings[row] {
    for gap in gaps {
      expect may_both_be_named("Asha", "{gap}{typed}\u{2800}") == (row > 1)
    }
  }
}
