// Types drawn runs of starting, changing, finishing and resuming interviews, and compares the
// export with a plain list of what each respondent has said.
import io
import json
import random { Rng }
import system { FakeDisk }
import ./archive { Archive }
import ./desk { Desk, launch }
import ./keys {
  backspace, clear, delete_first_item, down, enter, escape, page_up, refuse, tab, to_finish,
}

with Fs, Disk, FileInfo, FileControl = FakeDisk.new()

const source = `survey "Pets" text name "Name?" list pets "Pets?"`

const to_name = page_up
const to_pets = "{page_up}{down}"

type Word = ann | bo
type Change = say(Word) | refuse | clear | add_pet(Word) | rename_pet(Word) | delete_pet | end_pets
type Ending = finish | think_better | suspend | kill | power_cut(seed: Int)

// One sitting with a respondent, who's a new one if `earlier` is none.
data Visit {
  earlier: Int? = none,
  changes: List<Change>,
  ending: Ending,
  is_disk_full: Bool = false,
}

// `name` is a word, "refused" or "unanswered".
data Answers { name: Text = "unanswered", pets: List<Text> = [], has_ended_pets: Bool = false }
data Respondent { answers: Answers = Answers {}, finished: Moment? = none }

fn Answers.has_gaps(self) -> Bool { @name == "unanswered" or not @has_ended_pets }

// Makes the change, and returns the keys for it.
fn Answers.change(edit self, change: Change) -> Text {
  match change {
    :say(word) => {
      @name = word.name
      "{to_name}{word.name}{enter}"
    }
    :refuse => {
      @name = "refused"
      "{to_name}{refuse}"
    }
    :clear => {
      @name = "unanswered"
      "{to_name}{clear}"
    }
    :add_pet(word) => {
      @pets.push(word.name)
      "{to_pets}{word.name}{enter}"
    }
    :rename_pet(_) | :delete_pet if @pets.is_empty() => ""
    :rename_pet(word) => {
      was = replace(edit @pets[0], word.name)
      "{to_pets}{tab}{backspace.repeat(was.size)}{word.name}{enter}"
    }
    :delete_pet => {
      _ = @pets.remove(0)
      "{to_pets}{delete_first_item}"
    }
    :end_pets => {
      @has_ended_pets = true
      "{to_pets}{enter}"
    }
  }
}

fn expected_export(respondents: [Respondent]) -> Text {
  var lines = ""
  for at, respondent in respondents {
    finished = respondent.finished else continue
    said = respondent.answers
    name = if said.name is "refused" | "unanswered" {
      "\"{said.name}\""
    } else {
      `"answered","value":` + "\"{said.name}\""
    }

    pets = if said.has_ended_pets {
      `"answered","value":` + json.encode(said.pets)
    } else {
      `"unanswered"`
    }

    lines.add("\{\"interview\":{at + 1},\"survey\":\"Pets\",\"finished\":{json.encode(finished)},")
    lines.add(`"answers":[{"question":"name","about":[],"status":` + name)
    lines.add(`},{"question":"pets","about":[],"status":` + pets + "}]}\n")
  }

  lines
}

fn small_desk() -> Desk {
  var desk = launch(source)
  desk.resize((40, 14))
  desk
}

fn Desk.visit(edit self, edit respondents: List<Respondent>, visit: Visit, now: Moment) {
  @now = now
  if visit.earlier is some(which) and not respondents.is_empty() {
    @app.selected = which % respondents.size
    @press(enter)
  } else {
    @press("n")
    respondents.push(Respondent {})
  }

  can_save = not visit.is_disk_full
  room = Fs.free_bytes
  if not can_save { Fs.free_bytes = 0 }
  edit respondent = respondents[(@app.form?.number else panic("an interview is open")) - 1]
  for change in visit.changes {
    var answers = respondent.answers
    @press(answers.change(change))
    if can_save and answers != respondent.answers { respondent = Respondent { answers } }
    if @app.form?.draft.typed != "" { @press(escape) }
    expect Archive.new("data").load(@app.form?.number else 0).finished_at == respondent.finished
  }

  is_asked = respondent.answers.has_gaps() and respondent.finished is none
  match visit.ending {
    :finish => {
      @press(to_finish + if is_asked { "{enter}y" } else { enter })
      if can_save { respondent.finished = respondent.finished else now }
    }
    :think_better => @press(to_finish + if is_asked { "{enter}n" } else { "" })
    :suspend => {}
    :kill => self = small_desk()
    :power_cut(seed) => {
      Disk.restart(seed)
      self = small_desk()
    }
  }

  if @app.form is not none { @press(escape) }
  Fs.free_bytes = room
}

fn check_visits(visits: [Visit]) {
  var desk = small_desk(), respondents = List<Respondent>()
  for day, visit in visits {
    desk.visit(edit respondents, visit, Moment.epoch() + 24h * day)
    desk.press("e")
    expect io.read_text("data/records.jsonl") == expected_export(respondents)
    expect desk.app.summaries.map(summary => summary.progress is :finished)
      == respondents.map(respondent => respondent.finished is not none)
  }
}

fn draw_change(edit rng: Rng) -> Change {
  word = Word.all[rng.below(2)]
  changes: List<Change> = [
    :say(word),
    :refuse,
    :clear,
    :add_pet(word),
    :rename_pet(word),
    :delete_pet,
    :end_pets,
  ]
  changes[rng.below(changes.size)]
}

// Most visits are to an earlier respondent and half end by finishing, so reopening is common.
fn draw_visit(edit rng: Rng) -> Visit {
  unfinished: List<Ending> = [:think_better, :suspend, :kill, :power_cut(rng.below(9))]
  Visit {
    earlier: if rng.below(4) == 0 { none } else { rng.below(60) },
    changes: List.filled_by(rng.below(4), _ => draw_change(edit rng)),
    ending: if rng.below(2) == 0 { :finish } else { unfinished[rng.below(unfinished.size)] },
    is_disk_full: rng.below(8) == 0,
  }
}

test "after any run of visits, the export has each finished interview once, and no other" (
  seed: Int,
) {
  var rng = random.new(seed)
  check_visits(List.filled_by(16, _ => draw_visit(edit rng)))
}

test "the tenth interview, and those after it, are numbered and exported in order" {
  check_visits(List.filled_by(12, at => Visit {
    changes: [:say(:ann)],
    ending: if at % 3 == 1 { :kill } else { :finish },
  }))
}
