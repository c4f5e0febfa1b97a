# Reviews

The first review's two bugs have since been fixed, and the second's questions 1, 2 and 5 settled. The other findings stand.

## 2027-01-06, at 9ce12bc

I typed into the built program on a terminal. I found two bugs, and neither is in routing, shelving or `choice … from`.

### What I tried
- `choice … from`: unticking and ticking again, finishing with its answer shelved, 40 choices, repeated and nested `multi`s, and some 20 wrong ways to write it.
- 48 runs of 1,500 random keys, with the screen resized down to nothing. None panicked, every file exported, and every exported `choice … from` was one of its `multi`'s ticks.
- Codes such as `1`, `02`, `null` and `and`, the largest and smallest numbers, pasted lines, control characters, wide text, CRLF, a BOM, other encodings and nesting at the limit.
- Renaming and deleting items, keys sent in a burst or at a dialog, two runs on a folder (one through a link), a file cut short or moved out, a folder that vanishes during a save, and exporting to a full disk.
- Size: 1,000 items are typed in 2 s. A folder of 3,000 interviews, whose questionnaire has 5,000 choices, takes 7 s to open or export.

### Bugs
**1. After its folder is renamed, a run saves over another run's finished interview.** Use `survey "S" text name "Name?" text city "City?"`.

1. In terminal A, run `tmp/main run q.survey data`. Press `n`, answer Ann, and leave it open.
2. Put the folder away, as at the end of a day: `mv data monday`.
3. In terminal B, run the same command. Press `n`, answer Bo and Oslo, and finish. `tmp/main export data` prints Bo as interview 1.
4. In terminal A, answer Rome, and finish.

Bo's interview should still be exported, by rules 6 and 7 in NOTES.md, which also says that only one `run` can use a folder at a time. A could save in monday/, or say that it can't save. Instead both terminals say "Interview 1 is finished", and the export has only Ann, as interview 1. Bo's answers are in neither folder, and there's no warning.

**2. If a questionnaire's lines end in CR alone, all the questions after its first comment are dropped.** This is minor, since such files are rare. Make one with `printf 'survey "S"\rtext a "A"\r# note\rtext b "B"\r'`. It should ask `a` and `b`, or be reported as a mistake before any interview. Instead it loads without a word, and the interview has only `a`.

### For the owner to decide
README.md or NOTES.md allows each of these, or leaves it open. I tried them all, and each could hurt a user.

1. **One key erases an answer, with no confirmation or undo.** Ctrl-R replaces a typed answer with a refusal. Ctrl-X on a `choice … from` that shows "(unanswered) shelved" erases the shelved answer, which then doesn't return with its tick. Neither says that an answer was erased. Should they ask first, as deleting an item does?
2. **The export doesn't say what it leaves out.** I changed one answer of a finished interview and pressed Esc. The form said "Reopened", and the list "Suspended", but `tmp/main export` just printed nothing and exited with 0. Should it say how many interviews aren't finished?
3. **A list that wasn't ended loses its items in the record.** I entered Fiat and Volvo, pressed Down, and finished in spite of the one gap. The record has the list as unanswered, and neither car. The confirmation doesn't mention them.
4. **An answer stays when its question's wording changes.** After `main` goes from Bicycle to Bus, the answer to "Why Bicycle?" is exported as the answer to "Why Bus?", and the form doesn't stop there. The ticket's case 2 asks for this. Should the screen point such answers out?
5. **Enter out of habit answers a list.** In the sample, `y` and Enter at "Does your household have a car?" also ends the list of cars, as an answer of none. Should an empty list be confirmed?
6. **Without counter.json a number is given again, and that can cost an interview.** I moved interview 1 out, deleted the counter, and started a new interview 1. Putting the old file back while the new one was open lost the old one at the next answer, with no warning.
7. **"In any case" doesn't hold for Turkish.** `city = "İzmir"` is false for izmir, and `name = "Işık"` for IŞIK, so the `else` is asked. STRASSE does match Straße.

## 2027-01-06, at 761a8a4

I looked where the review above didn't, in the same code, so its two bugs and seven questions are still open. I found one more bug, which is minor, and no lost answer or panic.

### What I tried
- Earlier versions: I built 906d18a, 8fb124a and 48bf9b8, typed 109 random interviews into them, and marked the files finished. Today's program exports the same bytes as they do, also after it has saved 75 of them again.
- Stopping: 90 runs got SIGKILL, SIGTERM or SIGHUP during a burst of answers, and each kept all that it had shown as recorded. I also tried Ctrl-Z with a second run, Ctrl-C and a closed terminal.
- Editing: undo, cut and yank, a paste at a dialog, dialogs at 40 by 14, paging a long question while typing, and correcting one interview in a list of 40.
- The folder: odd names for it and in it, files that belong to a group, and piping the export into `run`. An interview or a counter that's a link to outside the folder is refused with "access is denied".
- Some 30 odd or mistaken questionnaires, including 990 `else if`s and a condition of 50,000 `or`s.
- Size: a 2 MB paste is saved whole, and a quoted answer of 200 KB doesn't hold up typing. With 100 items of 100 questions each, an answer takes 12 ms. A folder of 50,000 short interviews opens or exports in under a second.

### Bugs
**1. A `#` inside a wording's braces is reported on another line, as another mistake.** This is minor, since the file is still refused. Run this questionnaire:

    survey "S"
    text a "A"
    text b "Item {#1}?"

    # note

    text c "C"

README.md says that a mistake is reported with its line and column, so the message should point at `{#1}` on line 3. Instead it's `q.survey:7:1: no earlier question is called text`, and line 7 has nothing wrong with it. If line 3 is the last, the message names line 4, which doesn't exist.

### For the owner to decide
README.md or NOTES.md allows each of these, or leaves it open. I tried them all, and each could hurt a user.

1. **On a scale from 0 to 10, pressing `7` records 6.** With `choice score "How likely?" { 0 "0"  1 "1" … 10 "10" }`, the keys run from `1`, so the screen has rows such as `7 6`. Typing `10` records 0, and the form moves on. Should a choice whose label is a digit have that key, or should README.md send scales to `number`?
2. **A word that's typed at a long `choice` answers it, and the next question too.** At a list of 40 countries, I typed Norway. The `N` recorded the 23rd country, which wasn't on the screen, and the `y` answered the `yesno` after it. Should a key count only if its choice is on show?
3. **records.jsonl keeps answers that were erased.** I exported with `e`, reopened the interview and deleted an item. The dialog says "All the answers about it will be erased", but they stay in records.jsonl until the next export, and the list of interviews doesn't say that the file is out of date. Should it?
4. **Two surveys can share a folder unnoticed.** I ran "Pets" on a folder of another survey's interviews. They were all listed under the title "Pets", and exported together, where only each record's `survey` tells them apart. Should a different title bring a warning?
5. **The export passes over an interview whose file is named a little differently.** `interview-1 (1).json`, `interview-03.json` and `Interview-4.json` are neither listed nor exported, and the export exits with 0. The first is the kind of name that comes from merging two interviewers' folders. Should it mention such files?
6. **Unescaped quotes before a `#` cut a question short.** `text b "Is it your "#1" choice?"` loads, and asks "Is it your". Should a `#` right after a closing quote be a mistake?
