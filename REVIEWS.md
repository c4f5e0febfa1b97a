# Reviews

## 2027-01-06, at 9ce12bc

I typed into the built program on a terminal. I found two bugs, and neither is in routing, shelving or `choice … from`.

### What I tried
- `choice … from`: unticking and ticking again, finishing with its answer shelved, 40 choices, repeated and nested `multi`s, and some 20 wrong ways to write it.
- 48 runs of 1,500 random keys, with the screen resized down to nothing. None panicked, every file exported, and every exported `choice … from` was one of its `multi`'s ticks.
- Codes such as `1`, `02`, `null` and `and`, the largest and smallest numbers, pasted lines, control characters, wide text, CRLF, a BOM, other encodings and nesting at the limit.
- Renaming and deleting items, keys sent in a burst or at a dialog, two runs on a folder (one through a link), a file cut short or moved out, a folder that vanishes during a save, and exporting to a full disk.
- Size: 1,000 items are typed in 2 s. A folder of 3,000 interviews, whose questionnaire has 5,000 choices, takes 7 s to open or export.

### Bugs
**1. After its folder is renamed, a run saves over another run's finished interview.** Use `survey "S" text name "Name?" text city "City?"`.

1. In terminal A, run `tmp/main run q.survey data`. Press `n`, answer Ann, and leave it open.
2. Put the folder away, as at the end of a day: `mv data monday`.
3. In terminal B, run the same command. Press `n`, answer Bo and Oslo, and finish. `tmp/main export data` prints Bo as interview 1.
4. In terminal A, answer Rome, and finish.

Bo's interview should still be exported, by rules 6 and 7 in NOTES.md, which also says that only one `run` can use a folder at a time. A could save in monday/, or say that it can't save. Instead both terminals say "Interview 1 is finished", and the export has only Ann, as interview 1. Bo's answers are in neither folder, and there's no warning.

**2. If a questionnaire's lines end in CR alone, all the questions after its first comment are dropped.** This is minor, since such files are rare. Make one with `printf 'survey "S"\rtext a "A"\r# note\rtext b "B"\r'`. It should ask `a` and `b`, or be reported as a mistake before any interview. Instead it loads without a word, and the interview has only `a`.

### For the owner to decide
README.md or NOTES.md allows each of these, or leaves it open. I tried them all, and each could hurt a user.

1. **One key erases an answer, with no confirmation or undo.** Ctrl-R replaces a typed answer with a refusal. Ctrl-X on a `choice … from` that shows "(unanswered) shelved" erases the shelved answer, which then doesn't return with its tick. Neither says that an answer was erased. Should they ask first, as deleting an item does?
2. **The export doesn't say what it leaves out.** I changed one answer of a finished interview and pressed Esc. The form said "Reopened", and the list "Suspended", but `tmp/main export` just printed nothing and exited with 0. Should it say how many interviews aren't finished?
3. **A list that wasn't ended loses its items in the record.** I entered Fiat and Volvo, pressed Down, and finished in spite of the one gap. The record has the list as unanswered, and neither car. The confirmation doesn't mention them.
4. **An answer stays when its question's wording changes.** After `main` goes from Bicycle to Bus, the answer to "Why Bicycle?" is exported as the answer to "Why Bus?", and the form doesn't stop there. The ticket's case 2 asks for this. Should the screen point such answers out?
5. **Enter out of habit answers a list.** In the sample, `y` and Enter at "Does your household have a car?" also ends the list of cars, as an answer of none. Should an empty list be confirmed?
6. **Without counter.json a number is given again, and that can cost an interview.** I moved interview 1 out, deleted the counter, and started a new interview 1. Putting the old file back while the new one was open lost the old one at the next answer, with no warning.
7. **"In any case" doesn't hold for Turkish.** `city = "İzmir"` is false for izmir, and `name = "Işık"` for IŞIK, so the `else` is asked. STRASSE does match Straße.
