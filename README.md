# Branching survey interviewer

A full-screen questionnaire runner. It skips, repeats and rewords questions from earlier answers. When an answer is corrected, it finds the new route, shelves the answers that no longer apply, brings back those that apply again, and goes to the first gap.

    stet build
    tmp/main run examples/travel.survey data    # interview, keeping the interviews in data/
    tmp/main export data                        # print the finished ones

The first screen lists the interviews: `n` starts one, Enter opens one, `e` exports to records.jsonl in the folder, and `q` quits. Each answer is saved as it's given, so it's safe to stop at any time.

| In an interview | |
|-|-|
| `y`, `n`, `1` to `9`, `a` to `z` | Answer with the choice that has that key. In a `multi`, tick or untick it |
| Enter | Record what's typed or ticked. In a list, it adds an item, and Enter alone ends the list. On any refused question, Enter alone keeps the refusal and moves on |
| Up, Down, Page Up, Page Down | Go to another question, to correct it or to leave this one unanswered |
| Tab, Shift-Tab | Pick a choice or an item, or edit the recorded answer |
| Space | Tick or untick the choice that's picked, in a `multi` |
| Ctrl-N, Ctrl-P | Read on or go back, in a question that's too long for the screen |
| Ctrl-D | Delete the item that's picked |
| Ctrl-R, Ctrl-X | Record a refusal, or clear the reply |
| Ctrl-G, Ctrl-F | Go to the first gap, or to Finish |
| Esc | Drop what's typed, or the changes to the ticks, or else suspend the interview |

**Some choices are typed,** and show a line to type in and no keys. That's any `choice` that offers more than nine, or in which a label's first word is a whole number other than its own key, as on a scale from 0. Enter records the label that equals what's typed, or else the only one that begins with it and then a space, so `new` will do for New Zealand, but `Den` won't for Denmark. Case and surrounding spaces don't matter. If none or several match, a message says so, and the text stays. Tab and Enter choose too, but text that's typed after a pick outranks it.

## The folder
Each interview is a file, such as interview-2.json. A new one's number is one above the highest that the folder has given out or has a file for, so a file can be moved out and put back later. A crash or a failed save may pass over a number, but doesn't repeat one.

**A misnamed interview stops the export,** as a damaged one does, until it's renamed or moved out. That's a file such as `interview-1 (1).json` or `Interview-03.JSON`, whose name begins with `interview-` and ends with `.json`, in any case, but isn't exactly an interview's. It's never changed, isn't listed and doesn't affect numbering.

The folder remembers its highest number in counter.json, as in `{"last_number":2}`. If that can't be read, no interview can be started until it's mended, but the others still open and export.

**A folder with no counter.json goes by the files that are there.** That's so if it was deleted, or if an earlier version of the program wrote the folder. It's made when the next interview starts, so put back any files that were moved out before then, or their numbers may be given again.

**If the folder is renamed during a run, that run goes on in it,** under its new name, and leaves alone any folder that takes the old one. If the folder is deleted, or moved to another disk, the run says that it can't save. Start it again on the copy.

Every file and folder that the program creates is private to the user who runs it (modes 600 and 700). Those that already exist keep their permissions, so a team can share them with `chmod`. That has to include counter.json and each new interview, since nobody can start an interview without reading and writing the first, or export without reading all of the second. If you send `export`'s output to a file, your shell sets that file's permissions.

## Questionnaires
[examples/travel.survey](examples/travel.survey) is a longer one.

    survey "Cars"                                   # a comment
    text name "What is your name?"
    yesno has_car "Do you have a car, {name|my friend}?"
    if has_car = yes {
      list cars "Which ones?"
      for car in cars {
        number year "When was the {car} built?" from 1900 to 2030
        choice fuel "What does it run on?" { petrol "Petrol"  electric "Electricity" }
      }
    } else {
      text why "Why not?"
    }
    multi modes "How else do you travel?" at most 2 {
      bus "Bus"  bike "Bicycle"  foot "Walking"
      none "None of these" (exclusive)
    }
    for mode in modes {
      number days "{mode}: on how many days?" from 1 to 7
      if mode = bus { yesno pass "Do you have a pass?" }
    }
    if modes has bike { yesno helmet "Do you wear a helmet?" }
    choice main "Which do you use most?" from modes

- **Questions** are `text`, `number` (whole, with an optional `from` and `to`), `yesno`, `choice`, `multi` and `list`. Each has a name of its own. `if`, `else if`, `else` and `for` can be nested.
- **A `multi`** takes all the choices that apply: at least one, and no more than its optional `at most`. Ticking an `(exclusive)` choice unticks the others, and the other way round. Ticks count once Enter is pressed, and are always in the questionnaire's order.
- **A `choice` with `from`** in place of its braces offers an earlier `multi`'s ticked choices that aren't exclusive, in the questionnaire's order, with keys from `1` unless those make it a typed choice. It's asked even if there's only one. It waits while the `multi` is unanswered, and is skipped if there's nothing to offer. If the chosen one is unticked, the question is unanswered, and its answer is shelved until the tick returns or the question is answered, refused or cleared. A condition can compare it with any of the `multi`'s codes, as in `main = bike`.
- **A `for`** repeats for each item of a list, or each ticked choice that isn't exclusive. When a choice leaves the answer, all that was said about it is shelved, and returns with it.
- **Wording** quotes an earlier answer with `{name}`, and the current item or choice with `{car}` or `{mode}`. A `multi` is read out as a list of its ticked labels. If there's no answer, `{name|my friend}` shows the words after the bar, and `{name}` shows `[name]`. The words after the bar can't quote anything. Write `\"`, `\{`, `\}` and `\\` for those characters. Any other backslash is a mistake.
- **Conditions** compare an earlier answer: `fuel = electric`, `name != "Ann"` (in any case), `year < 2010`, `count(cars) > 1`, or one number question with another. They can also ask whether it `is answered`, `is refused` or `is skipped`, and be joined by `and`, `or`, `not` and parentheses.
- `modes has bike` asks whether a choice is in a `multi`'s answer, and `count(modes)` counts those that aren't exclusive. Inside its `for`, `mode = bus` and `mode != bus` test the current choice. A `multi` itself can't be compared, and nor can a list's item.
- Any comparison or `has` with a refused or skipped question is false, even `!=`, so its `else` is taken. While a condition hangs on an unanswered question, neither branch is asked.
- A repeated question can be mentioned, or named after `from`, in any `for` over the same list or `multi`, where it means the answer about the current item or choice.

A mistake in the file is reported with its line and column before any interview starts. Lines must end in LF or CRLF, and any other CR is a mistake.

## Records
Each finished interview is one line of JSON, with every question in order. This one is spread out and shortened:

    {"interview":1,"survey":"Cars","finished":"2027-01-06T09:30:00.000Z","answers":[
      {"question":"name","about":[],"status":"refused"},
      {"question":"cars","about":[],"status":"answered","value":["Fiat"]},
      {"question":"year","about":[{"item":"Fiat","number":1}],"status":"answered","value":1999},
      {"question":"fuel","about":[{"item":"Fiat","number":1}],"status":"unanswered"},
      {"question":"why","about":[],"status":"skipped"},
      {"question":"modes","about":[],"status":"answered","value":["bus","foot"]},
      {"question":"days","about":[{"item":"foot","number":3}],"status":"answered","value":5},
      {"question":"main","about":[],"status":"answered","value":"foot"}]}

Only an answered question has a `value`. `about` names the items of the sections around it, each with its place in its list. A choice is named by its code and its place among all of its question's choices, ticked or not.

## What's proved
The *route* is an interview's list of questions, each with its status and answer. A repeated question is on it once for each item or choice. Conditions, wording and records get their answers only from the route.

Three jobs are only tested, and the rules below rely on them:
- **Reading the questionnaire:** that its questions and conditions are the ones that the file describes, and that each name in it means what it should.
- **The keys and the screen:** that a key acts on the question, choice or item that it should, that what's typed, picked or ticked is what gets recorded, and that the screen shows it all correctly, including the count of shelved answers.
- **The files:** that each interview has a file of its own, that it and counter.json can be read back and survive a crash or a power cut, and that only one run uses a folder at a time.

| | Proved | Only tested |
|-|-|-|
| Routing | The route has the questions in order. A section repeats once for each item, or each ticked choice that isn't exclusive. A question applies just when its conditions hold. The route is never out of date. | Whether two texts are equal |
| Shelving | A shelved answer has no effect on the route. Recording one reply changes no other. A question that applies shows its own stored reply, so a shelved answer returns with its question. The exception is a `choice` with `from`, which is unanswered while its answer isn't offered. | |
| Items | No two items share their answers. A new one starts with none, renaming one changes only its name, and deleting one erases only what was said about it. | |
| A `for` over a `multi` | Each choice's section has that choice's own code, label, place and answers. Unticking the choice shelves those answers, and doesn't erase them. | |
| Ticks | Recorded ticks are their own question's choices, each once: at least one, no more than the limit, and an exclusive one only by itself. That rests on a check of each answer as it's stored or loaded. Ticking or unticking a choice saves nothing, and changes no other tick unless one of the two is exclusive. | That the form keeps the ticks from one key to the next, that they always pass that check, and that a tick is turned down just when it would pass the limit |
| A `choice` with `from` | Its answer is always ticked in its `multi` at that moment, isn't exclusive, and is among the choices offered. | That it's skipped or waits when it should, and that it offers all the right choices and no others |
| A typed choice | Once a choice is given some text, it changes nothing, or else records an offered label that matches the text, whatever is picked. | Which choices are typed, that the text is only given on Enter, whether it matches a label, and which of several matches is taken, if any |
| Mentions | A condition, a quotation or a `for` reads the question that it names. If that's a repeated one, it reads the answer about the current item or choice, and never another's. | That this question is always on the route, and how a choice, a `multi` or a list is read out |
| Corrections | When an answer or a refusal is replaced by another and saved, the form goes to the first gap, or to Finish if there's none. This doesn't cover answering a question that shows as unanswered, even if it was just cleared or has a shelved answer. | That the form stays on the question when its reply is cleared or its items are edited |
| Refusals | Enter, with nothing typed, picked or ticked, changes no refusal. On a refused question it changes and saves nothing, so a finished interview stays finished. | That it then moves on |
| Records | A record has an entry for each question on the route, in order, with its own name, items or choices, status and value. Only an answered one has a value. One that's still waiting on a gap is "unanswered". | Writing that as JSON text |
| Saving | The form only shows a change as recorded once it has been saved. If the saved interview can be read back, it has the same answers, and is finished if it was. | That it comes back with the same questionnaire |
| A renamed folder | The screens change files only through a folder that's already open, and never by a path. | That it's the folder which the run has locked, and that interviews are read from it too |
| Numbering | A new interview's number is one above the highest that was found in counter.json or among the files. The counter is saved before the interview's file is made. | That no number is ever given twice |
| Export | It has one record for each finished interview in the folder, in order, and no other. It fails if an interview's file can't be read, and only succeeds if it has loaded every file that was listed with a name like an interview's. A new interview isn't finished. A finished one is reopened by any change, but not by the same reply again. | Which names are like an interview's, which keys finish an interview, and exporting during a run |

The proofs don't say that the program never crashes. Four rules are checked on every call instead, and the program stops if one is broken: a question that's changed has to apply, its answer has to fit it, an item that's renamed or deleted has to be in its list, and no question is asked twice about the same items.

## What's tested
- Random corrections are compared with two models. One routes the sample by hand. The other reads drawn questionnaires, which repeat several times over one list and nest unrelated lists and `multi`s, and it checks the wording and the choices that are offered too.
- Random keys at a `multi` are compared with a row of boxes, on the screen and in the saved file.
- Drawn words and numbers are typed at drawn choices, and what's saved is compared with a model, before Enter and after it.
- Drawn runs of starting, finishing, reopening and resuming, with kills, power cuts and a full disk, are typed in, and the export is compared with a plain list after each visit.
- Interviews are started on a disk that fails and loses power, while files are moved out and in, and each number is compared with all that came before.
- Folders are renamed between the jobs of several runs, and in the middle of one, and each run has to keep to its own.
- Every word of a drawn question, and of its choices or items, has to be readable on screens from 40 by 14 up. Quoted text has to be read exactly or refused, and a CR is tried at every place in a questionnaire. The time to read a questionnaire has to grow no faster than its size.
- All that a run creates has to be private, under a umask of 022 or 000, and what was shared has to stay so.
- Other tests save on a failing disk, damage the files, export while an interview is being changed, and type into the built program, with up to 6,000 questions, or 3,000 ticks that are each offered 3,000 times.
