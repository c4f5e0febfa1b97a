// Several runs work at once, while their folders are renamed and new ones take the old names.
import io
import random { Rng }
import system { FakeDisk }
import tasks
import ./app { App }
import ./archive { Archive }
import ./parser

with Fs, Disk, FileInfo, FileControl = FakeDisk.new()

type Job = start | open | answer | export

fn run_in(folder: Str) -> App {
  io.make_folders("./{folder}")
  App.new(parser.parse(`survey "S" text name "Name?"`), Archive.new("./{folder}"))
}

// Each run gives a name of its own, and mustn't ever be shown another.
fn work(edit app: App, job: Job, name: Str) {
  if job is :start | :open { app.close_form() }
  match job {
    :start => app.start_interview()
    :open => app.open_selected()
    :answer => if edit app.form is some(form) {
      form.move(-1)
      form.draft.typed = name
      form.enter(app.archive, Moment.epoch())
      expect form.notice == ""
    }
    :export => app.export()
  }

  if app.form?.interview.route.steps[0].status is some(:answered(value)) {
    expect value == :text(name)
  }
}

// A file that's saved again has a new inode, even if its contents are the same.
fn files_in(folder: Str) -> List<(Text, Int, Text)> {
  io.list("./{folder}").map(file => {
    (copy file.name, file.stat.inode, io.read_text("./{folder}/{file.name}"))
  })
}

test "however the folders are renamed, each run reads and changes only its own" (seed: Int) {
  // `homes` has the present name of each run's folder.
  var rng = random.new(seed), runs: List<App> = [run_in("a")], homes: List<Text> = ["a"]
  for _ in 0..40 {
    (at, name) = (rng.below(runs.size), ["a", "b", "c", "d"][rng.below(4)])
    if homes.has(name) {
      others = homes.filter(home => home != homes[at])
      before = others.map(home => files_in(home))
      work(edit runs[at], Job.all[rng.below(Job.all.size)], "Run {at}")
      expect others.map(home => files_in(home)) == before
      if runs[at].form is some(form) {
        expect Archive.new("./{homes[at]}").load(form.number).sheet == form.interview.sheet
      }
    } else if runs.size < 3 and rng.below(2) == 0 {
      runs.push(run_in(name))
      homes.push(name)
    } else {
      io.rename("./{homes[at]}", "./{name}")
      homes[at] = name
    }
  }
}

test "a folder that takes the name in the middle of a job is left alone" {
  simulate(only: [], () => {
    var app = run_in("data")
    _ = tasks.all(
      () => for job in Job.all { work(edit app, job, "Ann") },
      () => {
        io.rename("data", "monday")
        io.make_folders("data")
      },
    )
  })

  expect io.list_names("data").is_empty()
  expect io.list_names("monday") == ["counter.json", "interview-1.json", "records.jsonl"]
}
