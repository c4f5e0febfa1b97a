// The list of interviews, and the one that's open.
import ./archive { Archive }
import ./export
import ./form { Form }
import ./interview { Interview }
import ./questionnaire { Questionnaire }
import ./wording { answer_text }

pub table Progress | label: Str {
  suspended        | "Suspended"
  finished         | "Finished"
  unreadable       | "Unreadable"
}

// The first answer helps to tell interviews apart.
pub data Summary { number: Int, progress: Progress, gaps: Int? = none, first_answer: Text = "" }

pub type App {
  pub readonly questionnaire: Questionnaire,
  pub readonly archive: Archive,
  pub readonly summaries: List<Summary>,
  pub selected: Size = 0,
  pub form: Form? = none,
  pub notice: Text = "",
}

pub fn App.new(take questionnaire: Questionnaire, take archive: Archive) -> App {
  summaries = archive.numbers().map(number => {
    interview = archive.load(number) catch _ { return Summary { number, progress: :unreadable } }
    summarize(number, interview)
  })

  App { questionnaire, archive, summaries }
}

fn summarize(number: Int, interview: Interview) -> Summary {
  first = interview.route.steps.first_where(step => step.status is :answered(_))
  Summary {
    number,
    progress: if interview.finished_at is none { :suspended } else { :finished },
    gaps: interview.route.gap_count(),
    first_answer: first.map(step => answer_text(interview.questionnaire, step) else "") else "",
  }
}

// The file is made at once, so that an interview never takes the place of another.
pub fn App.start_interview(edit self) {
  interview = Interview.new(@questionnaire)
  number = @archive.add(interview) catch e {
    @notice = "Can't start an interview: {e}"
    return
  }

  @selected = @summaries.size
  @summaries.push(summarize(number, interview))
  @form = Form.new(number, interview)
}

pub fn App.open_selected(edit self) {
  number = @summaries.get(@selected)?.number else return
  interview = @archive.load(number) catch e {
    @notice = "Can't open it: {e}"
    return
  }

  @form = Form.new(number, interview)
}

pub fn App.close_form(edit self) {
  form = @form.take() else return
  summary = summarize(form.number, form.interview)
  @notice = "Interview {form.number} is {summary.progress.name}."
  @summaries[@selected] = summary
}

pub fn App.export(edit self) {
  count = export.save(@archive) catch e {
    @notice = "Nothing was exported: {e}"
    return
  }

  @notice = "Exported {count.with_noun("record", "records")} to {export.destination(@archive)}"
}
