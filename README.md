# Branching survey interviewer

A full-screen questionnaire runner. It skips, repeats and rewords questions from earlier answers. When an answer is corrected, it finds the new route, shelves the answers that no longer apply, brings back those that apply again, and goes to the first gap.

    stet build
    tmp/main run examples/travel.survey data    # interview, keeping the interviews in data/
    tmp/main export data                        # print the finished ones

The first screen lists the interviews: `n` starts one, Enter opens one, `e` exports to records.jsonl in the folder, and `q` quits. Each answer is saved as it's given, so it's safe to stop at any time.

| In an interview | |
|-|-|
| `y`, `n`, `1` to `9`, `a` to `z` | Answer with that choice. In a `multi`, tick or untick it |
| Enter | Record what's typed or ticked. In a list, it adds an item, and Enter alone ends the list. On any refused question, Enter alone keeps the refusal and moves on |
| Up, Down, Page Up, Page Down | Go to another question, to correct it or to leave this one unanswered |
| Tab, Shift-Tab | Pick a choice or an item, or edit the recorded answer |
| Space | Tick or untick the choice that's picked, in a `multi` |
| Ctrl-N, Ctrl-P | Read on or go back, in a question that's too long for the screen |
| Ctrl-D | Delete the item that's picked |
| Ctrl-R, Ctrl-X | Record a refusal, or clear the reply |
| Ctrl-G, Ctrl-F | Go to the first gap, or to Finish |
| Esc | Drop what's typed, or the changes to the ticks, or else suspend the interview |

## The folder
Each interview is a file, such as interview-2.json. A new one's number is one above the highest that the folder has given out or has a file for, so a file can be moved out and put back later. A crash or a failed save may pass over a number, but doesn't repeat one.

The folder remembers its highest number in counter.json, as in `{"last_number":2}`. If that can't be read, no interview can be started until it's mended, but the others still open and export.

**A folder with no counter.json goes by the files that are there.** That's so if it was deleted, or if an earlier version of the program wrote the folder. It's made when the next interview starts, so put back any files that were moved out before then, or their numbers may be given again.

Every file and folder that the program creates is private to the user who runs it (modes 600 and 700). Those that already exist keep their permissions, so a team can share them with `chmod`. That has to include counter.json and each new interview, since nobody can start an interview without reading and writing the first, or export without reading all of the second. If you send `export`'s output to a file, your shell sets that file's permissions.

## Questionnaires
[examples/travel.survey](examples/travel.survey) is a longer one.

    survey "Cars"                                   # a comment
    text name "What is your name?"
    yesno has_car "Do you have a car, {name|my friend}?"
    if has_car = yes {
      list cars "Which ones?"
      for car in cars {
        number year "When was the {car} built?" from 1900 to 2030
        choice fuel "What does it run on?" { petrol "Petrol"  electric "Electricity" }
      }
    } else {
      text why "Why not?"
    }
    multi modes "How else do you travel?" at most 2 {
      bus "Bus"  bike "Bicycle"  foot "Walking"
      none "None of these" (exclusive)
    }
    for mode in modes {
      number days "{mode}: on how many days?" from 1 to 7
      if mode = bus { yesno pass "Do you have a pass?" }
    }
    if modes has bike { yesno helmet "Do you wear a helmet?" }
    choice main "Which do you use most?" from modes

- **Questions** are `text`, `number` (whole, with an optional `from` and `to`), `yesno`, `choice`, `multi` and `list`. Each has a name of its own. `if`, `else if`, `else` and `for` can be nested.
- **A `multi`** takes all the choices that apply: at least one, and no more than its optional `at most`. Ticking an `(exclusive)` choice unticks the others, and the other way round. Ticks count once Enter is pressed, and are always in the questionnaire's order.
- **A `choice` with `from`** in place of its braces offers an earlier `multi`'s ticked choices that aren't exclusive, in the questionnaire's order, with keys from `1`. It's asked even if there's only one. It waits while the `multi` is unanswered, and is skipped if there's nothing to offer. If the chosen one is unticked, the question is unanswered, and its answer is shelved until the tick returns or the question is answered, refused or cleared. A condition can compare it with any of the `multi`'s codes, as in `main = bike`.
- **A `for`** repeats for each item of a list, or each ticked choice that isn't exclusive. When a choice leaves the answer, all that was said about it is shelved, and returns with it.
- **Wording** quotes an earlier answer with `{name}`, and the current item or choice with `{car}` or `{mode}`. A `multi` is read out as a list of its ticked labels. If there's no answer, `{name|my friend}` shows the words after the bar, and `{name}` shows `[name]`. The words after the bar can't quote anything. Write `\"`, `\{`, `\}` and `\\` for those characters. Any other backslash is a mistake.
- **Conditions** compare an earlier answer: `fuel = electric`, `name != "Ann"` (in any case), `year < 2010`, `count(cars) > 1`, or one number question with another. They can also ask whether it `is answered`, `is refused` or `is skipped`, and be joined by `and`, `or`, `not` and parentheses.
- `modes has bike` asks whether a choice is in a `multi`'s answer, and `count(modes)` counts those that aren't exclusive. Inside its `for`, `mode = bus` and `mode != bus` test the current choice. A `multi` itself can't be compared, and nor can a list's item.
- Any comparison or `has` with a refused or skipped question is false, even `!=`, so its `else` is taken. While a condition hangs on an unanswered question, neither branch is asked.
- A repeated question can be mentioned, or named after `from`, in any `for` over the same list or `multi`, where it means the answer about the current item or choice.

A mistake in the file is reported with its line and column before any interview starts.

## Records
Each finished interview is one line of JSON, with every question in order. This one is spread out and shortened:

    {"interview":1,"survey":"Cars","finished":"2027-01-06T09:30:00.000Z","answers":[
      {"question":"name","about":[],"status":"refused"},
      {"question":"cars","about":[],"status":"answered","value":["Fiat"]},
      {"question":"year","about":[{"item":"Fiat","number":1}],"status":"answered","value":1999},
      {"question":"fuel","about":[{"item":"Fiat","number":1}],"status":"unanswered"},
      {"question":"why","about":[],"status":"skipped"},
      {"question":"modes","about":[],"status":"answered","value":["bus","foot"]},
      {"question":"days","about":[{"item":"foot","number":3}],"status":"answered","value":5},
      {"question":"main","about":[],"status":"answered","value":"foot"}]}

Only an answered question has a `value`. `about` names the items of the sections around it, each with its place in its list. A choice is named by its code and its place among all of its question's choices, ticked or not.

## What's proved
The *route* is the list of questions, each with its status and answer. Conditions, wording and records read only the route.

| | Proved | Where the proof stops, and tests take over |
|-|-|-|
| Routing | The route has the questions in order, with a section once for each item, or each ticked choice that isn't exclusive, and just those that the conditions open apply. It's never out of date. | How two texts compare, and that the parser builds the questionnaire that the file describes |
| Shelving | Two sets of answers that differ only in what's shelved give exactly the same route. A question that applies has just the reply that was stored for it and its items, or is unanswered if that's a choice which isn't offered, and storing a reply changes no other. So a shelved answer returns when its question applies and offers it. | The count of shelved answers on the screen |
| Items | No two items share an id. A new one starts with no answers, a new name goes to the item that's renamed and no other, and a deleted one takes just its own answers with it. | That the item which is picked on the screen is the one that's changed |
| Choices | A choice's section has that choice's own code, label and place, and its answers are stored and read under that code. Changing a `multi`'s reply changes no other, so what was said about a choice is only shelved. | That a key or Space reaches the choice that it should |
| Ticks | In any interview, recorded ticks are their own question's choices, each once: at least one, no more than the limit, and an exclusive one only by itself. That rests on a check of each answer as it's stored or loaded. Ticking or unticking a choice saves nothing, and changes no other unless one of the two is exclusive. | That the form's ticks always pass that check, that a tick is turned down just when it would pass the limit, and that Enter records what's shown |
| Choices from a `multi` | On any interview's route, such a question's answer is ticked in its `multi` at that moment, isn't exclusive, and is among the choices that the form is given to offer. | That it's skipped or waits when it should, and that just those choices are on the screen, with their keys |
| Mentions | A condition, a quotation or a `for` reads a step of the question that it names, and that step is about none but the current items and choices. The parser ties a mention to the sections over the question's own lists, and `{car}` to the section of that name. | That the parser keeps track of which sections it's inside, that `mode = bus` is tied to the section of that name, that the step is always there, and how a choice, a `multi` or a list is read out |
| Corrections | After an answer or a refusal is replaced by another and saved, the form is at the first gap, or at Finish if there's none. Clearing a reply or editing a list's items stays on the question instead. | The keys and the screens, including that what's typed or picked is the answer that's stored |
| Refusals | Enter, with nothing typed, picked or ticked, changes no refusal, on the current question or any other. On a refused question it changes and saves nothing, so a finished interview stays finished. | That it then moves on, and that the key reaches the form as Enter |
| Records | A record has an entry for each step, in order, with that step's own question, items or choices, status and value. Only an answered one has a value. | Writing that as JSON text |
| Saving | The form only shows a change once it has been saved. If what was saved is read back, it has the same answers, and is finished if it was. | That each interview has a file of its own, which can be read back, and survives a crash or a power cut |
| Numbering | A new interview's number is one above the highest of the counter that was read and the files that were listed. Its file is only made once saving that number in the counter has succeeded. | Reading the counter back, that it survives a crash or a power cut, and that runs take turns. So it's only tested that no number is given twice |
| Export | It has one record for each finished interview whose file is listed in the folder, in order, and no other. If one can't be read, it fails. A new interview isn't finished, and a finished one is reopened by any change, but not by the same reply again. | Which keys finish an interview, and exporting beside a run |

These hold for calls that return. Four things are checked on every call instead: that a question which is changed applies, that its answer fits it, that an item which is renamed or deleted is in its list, and that no question is asked twice about the same items.

## What's tested
- Random corrections are compared with two models. One routes the sample by hand. The other reads drawn questionnaires, which repeat several times over one list and nest unrelated lists and `multi`s, and it checks the wording and the choices that are offered too.
- Random keys at a `multi` are compared with a row of boxes, on the screen and in the saved file.
- Drawn runs of starting, finishing, reopening and resuming, with kills, power cuts and a full disk, are typed in, and the export is compared with a plain list after each visit.
- Interviews are started on a disk that fails and loses power, while files are moved out and in, and each number is compared with all that came before.
- Every word of a drawn question, and of its choices or items, has to be readable on screens from 40 by 14 up. Quoted text has to be read exactly or refused. The time to read a questionnaire has to grow no faster than its size.
- All that a run creates has to be private, under a umask of 022 or 000, and what was shared has to stay so.
- Other tests save on a failing disk, damage the files, export while an interview is being changed, and type into the built program, with up to 6,000 questions, or 3,000 ticks that are each offered 3,000 times.
