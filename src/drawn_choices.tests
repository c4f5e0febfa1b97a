// Types at drawn choices, and compares what's saved with a model that goes word by word.
import random { Rng }
import system { FakeDisk }
import ./desk { Desk, resume, start }
import ./keys { down, enter, escape, refuse, tab, up }
import ./route { Status }

with Fs, Disk, FileInfo, FileControl = FakeDisk.new()

// Each word has its capitals, and the whole number that it is.
const vocabulary: List<(Text, Text, Int?)> = [
  ("new", "NEW", none),
  ("newt", "NEWT", none),
  ("york", "YORK", none),
  ("été", "ÉTÉ", none),
  ("2nd", "2ND", none),
  ("1-2", "1-2", none),
  ("1", "1", 1),
  ("+2", "+2", 2),
  ("03", "03", 3),
  ("-1", "-1", -1),
  ("10", "10", 10),
]

// Positions in the vocabulary.
type Words = List<Int>

fn draw_words(edit rng: Rng, among: Int) -> Words {
  List.filled_by(1 + rng.below(3), _ => rng.below(among))
}

fn spelled(edit rng: Rng, words: Words) -> Text {
  text = words.map(at => if rng.below(2) == 0 { vocabulary[at].0 } else { vocabulary[at].1 })
  " ".repeat(rng.below(2)) + text.join(" ") + " ".repeat(rng.below(2))
}

fn has_keys(labels: [Words]) -> Bool {
  for at, label in labels {
    if vocabulary[label[0]].2 is some(number) and number != at + 1 { return false }
  }

  labels.size <= 9
}

fn meant(labels: [Words], typed: Words) -> Size? {
  places = List.filled_by(labels.size, at => at)
  equal = places.filter(at => labels[at] == typed)
  begun = places.filter(at => labels[at].first_items(typed.size) == typed)
  if equal.size == 1 { equal[0] } else if begun.size == 1 { begun[0] } else { none }
}

fn answer(at: Int) -> Status { :answered(:choice("c{at}")) }

fn expect_saved(status: Status) {
  expect resume().form().interview.route.steps.map(step => step.status) == [status, :unanswered]
}

// May pick a choice, may type, and then ends in some way. Returns the status that this should
// leave.
fn visit(edit desk: Desk, edit rng: Rng, labels: [Words], status: Status) -> Status {
  tabs = if rng.below(2) == 0 { 0 } else { 1 + rng.below(min(labels.size, 3)) }
  desk.press(tab.repeat(tabs))
  if rng.below(4) == 0 {
    desk.press(" {enter}{if tabs == 0 and status is :unanswered { escape } else { "" }}")
    return if tabs == 0 { status } else { answer(tabs - 1) }
  }

  typed: Words = if rng.below(4) == 0 {
    draw_words(edit rng, vocabulary.size)
  } else {
    copy labels[rng.below(labels.size)].first_items(1 + rng.below(3))
  }

  text = spelled(edit rng, typed)
  desk.press(text + down)
  expect desk.place() == "which" and desk.form().draft.typed == text
  expect_saved(status)
  if rng.below(6) == 0 {
    desk.press(refuse)
    return :refused
  }

  screen = desk.press(enter)
  if meant(labels, typed) is some(at) { return answer(at) }
  expect screen.contains(" match") and desk.form().draft.typed == text
  desk.press(escape)
  status
}

test "what's typed records only the label that it names, and only on Enter" (seed: Int) {
  // With few words, labels often begin alike, and none is a number.
  var rng = random.new(seed)
  among = 2 + rng.below(vocabulary.size - 1)
  labels = List.filled_by(1 + rng.below(12), _ => draw_words(edit rng, among))
  choices = List.filled_by(labels.size, at => "c{at} \"{spelled(edit rng, labels[at])}\"")
  var desk = start("survey \"S\" choice which \"?\" \{ {choices.join(" ")} } yesno next \"?\"")
  var status = Status.unanswered
  for _ in 0..6 {
    if has_keys(labels) {
      at = rng.below(labels.size)
      desk.press("{at + 1}")
      status = answer(at)
    } else {
      status = visit(edit desk, edit rng, labels, status)
    }

    expect_saved(status)
    desk.press(up)
  }
}
