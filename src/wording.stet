// Puts a question into words, with the earlier answers that it quotes.
import ./questionnaire { Piece, Questionnaire }
import ./route { Round, Route, Step }

pub fn question_text(questionnaire: Questionnaire, route: Route, step: Step) -> Text {
  pieces = questionnaire.questions[step.slot.question].wording
  pieces.map(piece => piece_text(piece, questionnaire, route, step.rounds)).join("")
}

fn piece_text(piece: Piece, questionnaire: Questionnaire, route: Route, rounds: [Round]) -> Text {
  match piece {
    :words(words) => words
    :item(depth) => rounds[depth].item.name
    :quote(reference, fallback) => {
      quoted = route.look_up(reference, rounds)
      answer_text(questionnaire, quoted) else fallback else "[{reference.question}]"
    }
  }
}

// The answer as it would be read out, or none if the question isn't answered.
pub fn answer_text(questionnaire: Questionnaire, step: Step) -> Text? {
  :answered(value) = step.status else return none
  match value {
    :text(text) => text
    :number(number) => "{number}"
    :choice(code) => {
      :choice(choices) =
        questionnaire.questions[step.slot.question].kind else panic("an answer fits its question")
      choices.first_where(choice => choice.code == code)?.label else panic("the code is a choice's")
    }
    :listed => spoken_list(step.items.map(item => item.name))
  }
}

fn spoken_list(names: [Text]) -> Text {
  last = names.last() else return "none"
  if names.size == 1 { last } else { "{names[..names.size - 1].join(", ")} and {last}" }
}
