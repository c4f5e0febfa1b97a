# Branching survey interviewer

This is a full-screen terminal program for interviewers. It asks the questions in a questionnaire file, and skips, repeats and rewords them from the earlier answers.

When a respondent corrects an answer, the program works out again which questions apply. Answers that no longer apply are *shelved*: they affect nothing and aren't exported, but they come back if their question does. It then goes to the first *gap*, which is a question that applies and has been neither answered nor refused. Interviews can be suspended and resumed, and finished ones are exported as JSON records.

## A first interview
Save this questionnaire as cars.survey, in the project's folder:

    survey "Cars"
    text name "What is your name?"
    yesno has_car "Do you have a car, {name}?"
    if has_car = yes {
      list cars "Which cars?"
      for car in cars { number year "When was the {car} built?" }
    } else {
      text why "Why not?"
    }

Build the program and run it. It makes the folder data/, and keeps the interviews there.

    stet build
    tmp/main run cars.survey data

Then press these keys. Ann says that she has a Fiat, and then remembers that she has sold it.

| Keys | What happens |
|-|-|
| `n` | A new interview starts, and asks "What is your name?" |
| `Ann`, Enter | It asks "Do you have a car, Ann?" |
| `y` | It asks "Which cars?" |
| `Fiat`, Enter, Enter | The second Enter ends the list, and it asks "When was the Fiat built?" |
| `1999`, Enter | It says "That was the last question." |
| Up, Up, Up, `n` | This goes back to whether she has a car, and corrects the answer. It says "2 answers shelved." |

The list of cars and the Fiat's year are now shelved, and there's a new question to ask:

    Cars: interview 1                                1 unanswered, 2 shelved
    ╭ Route ───────────────────────────────────────────────────────────────╮
    │✓ What is your name?                             Ann                  │
    │✓ Do you have a car, Ann?                        No                   │
    │– Which cars?                                    (skipped) shelved    │
    │○ Why not?                                       (unanswered)         │
    │■ Finish                                                              │
    ╰──────────────────────────────────────────────────────────────────────╯
    ╭ why ─────────────────────────────────────────────────────────────────╮
    │ Why not?                                                             │
    │ >                                                                    │
    │ Type the answer, and press Enter.                                    │
    ╰──────────────────────────────────────────────────────────────────────╯
    2 answers shelved.
    ↑↓ move  ^G first gap  ^R refused  ^X clear  ^F finish  Esc suspend

| Keys | What happens |
|-|-|
| `Sold it`, Enter | It says "That was the last question." |
| Enter | It goes back to the list of interviews, and says "Interview 1 is finished." |

Press `q` to quit, and then print the finished interviews:

    tmp/main export data

Ann's record has nothing about the Fiat. It comes out as one line, with the time at which you finished:

    {"interview":1,"survey":"Cars","finished":"2027-01-06T09:30:00.000Z","answers":[
      {"question":"name","about":[],"status":"answered","value":"Ann"},
      {"question":"has_car","about":[],"status":"answered","value":"no"},
      {"question":"cars","about":[],"status":"skipped"},
      {"question":"why","about":[],"status":"answered","value":"Sold it"}]}

## What's proved, and what's only tested
A rule that's *proved* has been checked by `stet prove` for every questionnaire and every run of answers. One that's *tested* has been tried on examples, many of them random, by `stet test --scripts`.

Three jobs are only tested, and the proved rules rely on them:
- **Reading the questionnaire.** Its questions and conditions have to be the ones that the file describes, and each name in it has to mean what it should.
- **The keys and the screen.** A key has to act on the right question, choice or item. What's typed, picked or ticked has to be what gets recorded, and the screen has to show it all correctly, including the count of shelved answers.
- **The files.** Each interview has to have a file of its own. That file and the folder's counter have to be read back, and survive a crash or a power cut. Only one run may use a folder at a time.

### Which questions are asked
- **It's proved** that the questions come in the questionnaire's order, that one applies just when its conditions hold, and that this is never out of date. A section repeats once for each item of its list, or for each ticked choice that isn't exclusive, with that one's own name, place and answers. Whether two texts count as equal is only tested.
- **It's proved** that a condition, a quotation or a section reads the question that it names. If that's a repeated question, it reads the answer about the current item or choice, and never another's. It's only tested that the named question is always there, and that choices and lists are read out properly.

### Corrections
- **It's proved** that a shelved answer has no effect on which questions apply, or on the answers that wording and records are made from. Recording one reply changes no other, so unticking a choice doesn't erase what was said about it. A shelved answer is back once its question applies again and, if it's a choice, is still offered.
- **It's proved** that when an answer or a refusal is replaced by another and saved, the form goes to the first gap, or to Finish if there's none. That doesn't cover a question that shows as unanswered, even if it was just cleared or has a shelved answer. Staying on a question after clearing it or editing its items is only tested.
- **It's proved** that no two items of a list share their answers. A new item starts with none, renaming one changes only its name, and deleting one erases only what was said about it.
- **It's proved** that Enter, with nothing typed, picked or ticked, changes no refusal. On a refused question it changes and saves nothing, so a finished interview stays finished. That it then moves on is only tested.

### Choices
- **It's proved** that ticking or unticking a choice saves nothing, and changes no other tick unless one of the two is exclusive, as "None of these" is. It's only tested that the form keeps the ticks from one key to the next, and turns a tick down just when it would pass the limit.
- **It's checked** each time that ticks are stored or loaded that they're their own question's choices, each once: at least one, no more than the limit, and an exclusive one only by itself. It's proved that no others get past that check. That the form's ticks always pass it is only tested.
- **It's proved** that when a question offers an earlier one's ticked choices, its answer is ticked at that moment, isn't exclusive, and is among those offered. It's only tested that it offers all the right choices and no others, and is skipped or waits when it should.
- **It's proved** that text that's entered at a choice changes nothing, or else records an offered label that matches it, whatever is picked. It's only tested which choices are typed, that nothing is recorded before Enter, what counts as a match, and which of several matches is taken, if any.

### Saving and exporting
- **It's proved** that the form only takes a change as recorded once it has been saved. If the saved interview can be read back, it has the same answers, and is finished if it was. That it comes back with the same questionnaire is only tested.
- **It's proved** that the screens change files only through a folder that's already open, and never by its name, which another folder could have taken. It's only tested that this is the run's own folder, and that interviews are read from it too.
- **It's proved** that a new interview's number is one above the highest that was found in the folder's counter or among its files, and that the counter is saved first. That no number is ever given twice is only tested.
- **It's proved** that a record has an entry for each question, in order, with its own name, items or choices, status and value. Only an answered one has a value, and one that's still waiting on a gap is "unanswered". Writing that as JSON text is only tested.
- **It's proved** that an export has one record for each finished interview in the folder, in order, and no other. It only succeeds if it has read every file that was listed with a name like an interview's. Which names those are, and exporting during a run, are only tested.
- **It's proved** that a new interview isn't finished, and that a finished one is reopened by any change, but not by the same reply again. Which keys finish an interview is only tested.

The proofs don't say that the program never crashes. Four rules are checked on every call instead, and the program stops if one is broken: a question that's changed has to apply, its answer has to fit it, an item that's renamed or deleted has to be in its list, and no question is asked twice about the same items.

### How the rest is tested
- Random questionnaires, corrections, ticks and typed choices are compared with simple models of the rules, which are written apart from the program.
- Interviews are started, finished, reopened and exported amid kills, power cuts and failing disks, while files are damaged or moved and folders are renamed.
- Every word of a random question has to be readable on screens from 40 by 14 up. A damaged questionnaire has to be read or reported, and the time to read one has to grow no faster than its size.
- Scripts type into the built program. They run the example above, check that its files are private, and try 6,000 questions, or 3,000 ticks that are each offered 3,000 times.

## The keys
The first screen lists the interviews: `n` starts one, Enter opens one, `e` exports to records.jsonl in the folder, and `q` quits. Each answer is saved as it's given, so it's safe to stop at any time.

| In an interview | |
|-|-|
| `y`, `n`, `1` to `9`, `a` to `z` | Answer with the choice that has that key. In a `multi`, tick or untick it |
| Enter | Record what's typed or ticked. In a list, it adds an item, and Enter alone ends the list. On any refused question, Enter alone keeps the refusal and moves on |
| Up, Down, Page Up, Page Down | Go to another question, to correct it or to leave this one unanswered |
| Tab, Shift-Tab | Pick a choice or an item, or edit the recorded answer |
| Space | Tick or untick the choice that's picked, in a `multi` |
| Ctrl-N, Ctrl-P | Read on or go back, in a question that's too long for the screen |
| Ctrl-D | Delete the item that's picked |
| Ctrl-R, Ctrl-X | Record a refusal, or clear the reply |
| Ctrl-G, Ctrl-F | Go to the first gap, or to Finish |
| Esc | Drop what's typed, or the changes to the ticks, or else suspend the interview |

**Some choices are typed,** and show a line to type in and no keys. That's any `choice` that offers more than nine, or in which a label's first word is a whole number other than its own key, as on a scale from 0. Enter records the label that equals what's typed, or else the only one that begins with it and then a space, so `new` will do for New Zealand, but `Den` won't for Denmark. Case and surrounding spaces don't matter. If none or several match, a message says so, and the text stays. Tab and Enter choose too, but text that's typed after a pick outranks it.

## Questionnaires
This questionnaire has every kind of question, and [examples/travel.survey](examples/travel.survey) is a longer one.

    survey "Cars"                                   # a comment
    text name "What is your name?"
    yesno has_car "Do you have a car, {name|my friend}?"
    if has_car = yes {
      list cars "Which ones?"
      for car in cars {
        number year "When was the {car} built?" from 1900 to 2030
        choice fuel "What does it run on?" { petrol "Petrol"  electric "Electricity" }
      }
    } else {
      text why "Why not?"
    }
    multi modes "How else do you travel?" at most 2 {
      bus "Bus"  bike "Bicycle"  foot "Walking"
      none "None of these" (exclusive)
    }
    for mode in modes {
      number days "{mode}: on how many days?" from 1 to 7
      if mode = bus { yesno pass "Do you have a pass?" }
    }
    if modes has bike { yesno helmet "Do you wear a helmet?" }
    choice main "Which do you use most?" from modes

- **Questions** are `text`, `number` (whole, with an optional `from` and `to`), `yesno`, `choice`, `multi` and `list`. Each has a name of its own. `if`, `else if`, `else` and `for` can be nested.
- **A `multi`** takes all the choices that apply: at least one, and no more than its optional `at most`. Ticking an `(exclusive)` choice unticks the others, and the other way round. Ticks count once Enter is pressed, and are always in the questionnaire's order.
- **A `choice` with `from`** in place of its braces offers an earlier `multi`'s ticked choices that aren't exclusive, in the questionnaire's order, with keys from `1` unless those make it a typed choice. It's asked even if there's only one. It waits while the `multi` is unanswered, and is skipped if there's nothing to offer. If the chosen one is unticked, the question is unanswered, and its answer is shelved until the tick returns or the question is answered, refused or cleared. A condition can compare it with any of the `multi`'s codes, as in `main = bike`.
- **A `for`** repeats for each item of a list, or each ticked choice that isn't exclusive. When a choice leaves the answer, all that was said about it is shelved, and returns with it.
- **Wording** quotes an earlier answer with `{name}`, and the current item or choice with `{car}` or `{mode}`. A `multi` is read out as a list of its ticked labels. If there's no answer, `{name|my friend}` shows the words after the bar, and `{name}` shows `[name]`. The words after the bar can't quote anything. Write `\"`, `\{`, `\}` and `\\` for those characters. Any other backslash is a mistake.
- **Conditions** compare an earlier answer: `fuel = electric`, `name != "Ann"` (in any case), `year < 2010`, `count(cars) > 1`, or one number question with another. They can also ask whether it `is answered`, `is refused` or `is skipped`, and be joined by `and`, `or`, `not` and parentheses.
- `modes has bike` asks whether a choice is in a `multi`'s answer, and `count(modes)` counts those that aren't exclusive. Inside its `for`, `mode = bus` and `mode != bus` test the current choice. A `multi` itself can't be compared, and nor can a list's item.
- Any comparison or `has` with a refused or skipped question is false, even `!=`, so its `else` is taken. While a condition hangs on an unanswered question, neither branch is asked.
- A repeated question can be mentioned, or named after `from`, in any `for` over the same list or `multi`, where it means the answer about the current item or choice.

A mistake in the file is reported with its line and column before any interview starts. Lines must end in LF or CRLF, and any other CR is a mistake.

## Records
Each finished interview is one line of JSON, with every question in order. This one is spread out and shortened:

    {"interview":1,"survey":"Cars","finished":"2027-01-06T09:30:00.000Z","answers":[
      {"question":"name","about":[],"status":"refused"},
      {"question":"cars","about":[],"status":"answered","value":["Fiat"]},
      {"question":"year","about":[{"item":"Fiat","number":1}],"status":"answered","value":1999},
      {"question":"fuel","about":[{"item":"Fiat","number":1}],"status":"unanswered"},
      {"question":"why","about":[],"status":"skipped"},
      {"question":"modes","about":[],"status":"answered","value":["bus","foot"]},
      {"question":"days","about":[{"item":"foot","number":3}],"status":"answered","value":5},
      {"question":"main","about":[],"status":"answered","value":"foot"}]}

Only an answered question has a `value`. `about` names the items of the sections around it, each with its place in its list. A choice is named by its code and its place among all of its question's choices, ticked or not.

## The folder
Each interview is a file, such as interview-2.json. A new one's number is one above the highest that the folder has given out or has a file for, so a file can be moved out and put back later. A crash or a failed save may pass over a number, but doesn't repeat one.

The folder remembers its highest number in counter.json, as in `{"last_number":2}`. If that can't be read, no interview can be started until it's mended, but the others still open and export.

**A folder with no counter.json goes by the files that are there.** That's so if it was deleted, or if an earlier version of the program wrote the folder. It's made when the next interview starts, so put back any files that were moved out before then, or their numbers may be given again.

**A misnamed interview stops the export,** as a damaged one does, until it's renamed or moved out. That's a file such as `interview-1 (1).json` or `Interview-03.JSON`, whose name begins with `interview-` and ends with `.json`, in any case, but isn't exactly an interview's. It's never changed, isn't listed and doesn't affect numbering.

**If the folder is renamed during a run, that run goes on in it,** under its new name, and leaves alone any folder that takes the old one. If the folder is deleted, or moved to another disk, the run says that it can't save. Start it again on the copy.

Every file and folder that the program creates is private to the user who runs it (modes 600 and 700). Those that already exist keep their permissions, so a team can share them with `chmod`. That has to include counter.json and each new interview, since nobody can start an interview without reading and writing the first, or export without reading all of the second. If you send `export`'s output to a file, your shell sets that file's permissions.

## Known limits
- A `#` inside a wording's braces, or after an unescaped quote, starts a comment. That can cut the question short, or be reported as a mistake on another line.
- Without counter.json, a number may be given again, and a file that's put back over an open interview is lost at the next answer.
- The export doesn't say how many interviews are unfinished.
- records.jsonl keeps erased answers until the next `e`.
- Two surveys can share a folder, and are exported together. Only each record's `survey` tells them apart.
- Turkish dotted and dotless i don't match across case, so izmir isn't taken for İzmir.
