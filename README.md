# Branching survey interviewer

A full-screen questionnaire runner. It skips, repeats and rewords questions from earlier answers. When an answer is corrected, it finds the new route, shelves the answers that no longer apply, brings back those that apply again, and goes to the first gap.

    stet build
    tmp/main run examples/travel.survey data    # interview, keeping the interviews in data/
    tmp/main export data                        # print the finished ones

The first screen lists the interviews: `n` starts one, Enter opens one, `e` exports to records.jsonl in the folder, and `q` quits. Each answer is saved as it's given, so it's safe to stop at any time.

| In an interview | |
|-|-|
| `y`, `n`, `1` to `9`, `a` to `z` | Answer with that choice |
| Enter | Record what's typed. In a list, it adds an item, and Enter alone ends the list |
| Up, Down, Page Up, Page Down | Go to another question, to correct it or to leave this one unanswered |
| Tab, Shift-Tab | Pick a choice or an item, or edit the recorded answer |
| Ctrl-D | Delete the item that's picked |
| Ctrl-R, Ctrl-X | Record a refusal, or clear the reply |
| Ctrl-G, Ctrl-F | Go to the first gap, or to Finish |
| Esc | Drop what's typed, or else suspend the interview |

## Questionnaires
[examples/travel.survey](examples/travel.survey) is a longer one.

    survey "Cars"                                   # a comment
    text name "What is your name?"
    yesno has_car "Do you have a car, {name|my friend}?"
    if has_car = yes {
      list cars "Which ones?"
      for car in cars {
        number year "When was the {car} built?" from 1900 to 2030
        choice fuel "What does it run on?" { petrol "Petrol"  electric "Electricity" }
      }
    } else {
      text why "Why not?"
    }

- **Questions** are `text`, `number` (whole, with an optional `from` and `to`), `yesno`, `choice` and `list`. Each has a name of its own. `if`, `else if`, `else` and `for` can be nested.
- **Wording** quotes an earlier answer with `{name}`, and the current item with `{car}`. If there's no answer, `{name|my friend}` shows the words after the bar, and `{name}` shows `[name]`. Write `\"`, `\{` and `\\` for those characters.
- **Conditions** compare an earlier answer: `fuel = electric`, `name != "Ann"` (in any case), `year < 2010`, `count(cars) > 1`, or one number question with another. They can also ask whether it `is answered`, `is refused` or `is skipped`, and be joined by `and`, `or`, `not` and parentheses.
- Any comparison with a refused or skipped question is false, even `!=`, so its `else` is taken. While a condition hangs on an unanswered question, neither branch is asked.
- A repeated question can be mentioned in any `for` over the same list, where it means the answer about the current item.

A mistake in the file is reported with its line and column before any interview starts.

## Records
Each finished interview is one line of JSON, with every question in order. This one is spread out and shortened:

    {"interview":1,"survey":"Cars","finished":"2027-01-06T09:30:00.000Z","answers":[
      {"question":"name","about":[],"status":"refused"},
      {"question":"cars","about":[],"status":"answered","value":["Fiat"]},
      {"question":"year","about":[{"item":"Fiat","number":1}],"status":"answered","value":1999},
      {"question":"fuel","about":[{"item":"Fiat","number":1}],"status":"unanswered"},
      {"question":"why","about":[],"status":"skipped"}]}

Only an answered question has a `value`. `about` names the items of the sections around it, each with its place in its list.

## What's proved
The *route* is the list of questions, each with its status and answer. Conditions, wording and records read only the route.

- Two sets of answers that differ only in what's shelved give exactly the same route, and an interview's route is never out of date.
- A question that applies has just the reply that was stored for it and its items, and storing a reply changes no other. So a shelved answer returns when its question does.
- Adding, renaming or deleting an item changes no answer about another item, and a new item starts with none.
- After a correction, the position that the form is told to go to is the first gap, or the end if there's none.
- In a record, a question is answered, refused or skipped exactly when it is on the route, and has a value only if it's answered.

These hold for calls that return. That a question which is changed applies, and that its answer fits it, is checked on every call.

The rest is only tested: reading the file, which questions a condition or a list opens, matching a repeated question with its item, the wording, the values in a record, which interviews are exported, saving and resuming, and the screens and keys. The tests compare random corrections with a hand-routed model, save on a failing disk, and type into the built program, with up to 6,000 questions.
