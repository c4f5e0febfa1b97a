// Puts a question into words, with the earlier answers that it quotes.
import ./multi { Multi }
import ./questionnaire { Choice, Piece, Questionnaire }
import ./route { Route, Step, Subject, named_step }

pub fn question_text(questionnaire: Questionnaire, route: Route, step: Step) -> Text {
  spec wording = questionnaire.questions[step.slot.question].wording
  claim any texts: List<Text> {
    result == texts.join("") and texts.size == wording.size and every at, piece in wording {
      is_read_as(piece, texts[at], questionnaire, route.steps, step.about)
    }
  }

  pieces = questionnaire.questions[step.slot.question].wording
  texts = pieces.map(piece => piece_text(piece, questionnaire, route, step.about))
  texts.join("")
}

// A subject's name is the current one's, and a quotation is of the step that it names.
spec fn is_read_as(
  piece: Piece,
  text: Str,
  questionnaire: Questionnaire,
  steps: [Step],
  about: [Subject],
) -> Bool {
  match piece {
    :words(words) => text == words
    :subject(depth) => depth < about.size and text == about[depth].name
    :quote(reference, fallback) => named_step(steps, reference, about) is some(quoted)
      and if quoted.status is :answered(_) {
        answer_text(questionnaire, quoted) == text
      } else {
        text == (fallback else "[{reference.question}]")
      }
  }
}

fn piece_text(piece: Piece, questionnaire: Questionnaire, route: Route, about: [Subject]) -> Text {
  claim is_read_as(piece, result, questionnaire, route.steps, about)

  match piece {
    :words(words) => words
    :subject(depth) => about[depth].name
    :quote(reference, fallback) => {
      quoted = route.look_up(reference, about)
      answer_text(questionnaire, quoted) else fallback else "[{reference.question}]"
    }
  }
}

// The answer as it would be read out, or none if the question isn't answered.
pub fn answer_text(questionnaire: Questionnaire, step: Step) -> Text? {
  claim (result is not none) == (step.status is :answered(_))
  claim if step.status is :answered(:text(text)) { result == text }
  claim if step.status is :answered(:number(number)) { result == "{number}" }

  :answered(value) = step.status else return none
  match value {
    :text(text) => text
    :number(number) => "{number}"
    :choice(code) => {
      choices: [Choice] = match questionnaire.questions[step.slot.question].kind {
        :choice(own) => own
        :choice_from(origin) => questionnaire.multi(origin.question).choices
        else => panic("an answer fits its question")
      }

      choices.first_where(choice => choice.code == code)?.label else panic("the code is a choice's")
    }
    :ticked(codes) => ticks_text(questionnaire.multi(step.slot.question), codes)
    :listed => spoken_list(step.subjects.map(item => item.name))
  }
}

pub fn ticks_text(multi: Multi, ticks: [Text]) -> Text {
  spoken_list(multi.chosen(ticks).map(choice => choice.label))
}

fn spoken_list(names: [Text]) -> Text {
  last = names.last() else return "none"
  if names.size == 1 { last } else { "{names[..names.size - 1].join(", ")} and {last}" }
}
