// A choice that's answered by typing its label, since a key could be pressed by mistake for the
// start of a word or a number.
import unicode
import ./questionnaire { Choice }

// Beyond this many choices, the keys would be letters.
const digit_keys = 9

pub fn is_typed(choices: [Choice]) -> Bool {
  if choices.size > digit_keys { return true }
  for at, choice in choices {
    if leading_number(choice.label) is some(number) and number != at + 1 { return true }
  }

  false
}

fn leading_number(label: Str) -> Int? { (try unicode.words(label).first()).to_int() }

// The choices that the text could mean. A whole label outranks one that only begins with it.
pub fn matches(choices: [Choice], typed: Str) -> List<Choice> {
  claim every choice in result { choices.has(choice) and names(typed, choice.label) }

  key = unicode.name_key(typed)
  equal = choices.filter(choice => unicode.name_key(choice.label) == key)
  if equal.is_empty() { choices.filter(choice => begins_with(choice.label, key)) } else { equal }
}

pub spec fn names(typed: Str, label: Str) -> Bool {
  unicode.name_key(label) == unicode.name_key(typed) or begins_with(label, unicode.name_key(typed))
}

// Whether the label has these words and then a space. They have to be a `name_key`.
fn begins_with(label: Str, words: Str) -> Bool {
  key = unicode.name_key(label)
  rest = key.strip_prefix(words) else return false
  rest.decode_char(0) is some((next, _)) and next.is_space()
}
