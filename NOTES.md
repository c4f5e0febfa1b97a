# Notes

## Rules that must always hold
1. A shelved answer has no effect on which questions are asked, on their wording or on the export.
2. Correcting one answer never loses or changes another. So a shelved answer is back as soon as its question applies again and offers it, even after resuming.
3. What was said about one item of a list, or one choice of a `multi`, never ends up on another, whichever are added, renamed, deleted, ticked or unticked.
4. Skipped, refused and unanswered are never mistaken for each other, or for an answer.
5. After a correction, the form goes to the first question that applies and has no reply.
6. Enter, with nothing typed, picked or ticked, never changes a refusal. On a refused question of any kind, it just goes to the next question that applies.
7. A `multi`'s recorded answer has only its question's choices, each once: at least one, no more than the limit, and an exclusive one only by itself.
8. The answer to a `choice` with `from`, whenever it's quoted, tested in a condition or exported, is one of the choices that it offers at that moment.
9. What's typed at a typed choice records only the label that it names, and only on Enter.
10. An answer that the screen shows as recorded is still there when the interview is resumed, even after a crash.
11. An export that succeeds has every finished interview, once, and no other. It has passed over no file that's named like an interview, apart from unfinished interviews.
12. A folder never gives one number to two interviews, whichever interview files are moved out, even after a crash. README.md gives the limit for a folder that has no counter.json.
13. A run never changes anything in a folder that another run is using.
14. Nothing that the program creates can be read by another user. A file or folder that already exists keeps its permissions.

## Other rules

### Replies and moving
- "Skipped" means that the questionnaire's conditions passed a question by. One that the interviewer passes by is "unanswered", and doesn't settle `is answered`: `if not (email is answered)` opens only for a refusal or a skip.
- A first reply goes on to the next gap, and not back to one that the interviewer has passed. Any reply to a question that shows as unanswered is a first reply, even after clearing. Ending a list again is a correction.
- Clearing a reply, or adding, renaming or deleting an item, stays on that question.
- Refusing a question or clearing it erases its answer. A list keeps its items, which return with their answers when it's ended again. A `multi` loses its ticks, so what was said about each choice is shelved.
- An answer stays when its wording changes. If the commute is corrected from car to bicycle, the 20 minutes that were given for the car are still exported.
- A key that comes within 50 ms of Esc is read as Alt and that key.

### Lists
- A list opens its sections once it has been ended. One that's skipped, refused or unanswered has no repeated questions in the record.
- A list's refusal is withdrawn by adding an item, or by clearing the reply and ending the list.
- Two items may have the same name.
- A deleted item's answers are erased, after a confirmation. An item that's added later under the same name starts empty.

### Ticks and choices
- On a `multi`, Enter with the recorded ticks goes to the next question that applies, and isn't a change. With no ticks it only gives a message, unless the question is refused. What's picked makes no difference.
- Changed ticks hold the form on their question, as typed text does, but Tab still picks. Esc drops the changes and the pick together. Ticks that were changed and changed back count as unchanged.
- When the chosen one of a `choice` with `from` is unticked, its answer is counted among the shelved ones, and erasing it by an answer, a refusal or clearing is a change. A refusal of such a question stays, whatever is ticked.
- The keys of a `choice` with `from` start at `1` even if it offers just Yes and No.
- A label's number is compared with its key by value, so "01" or "+1" as the first label doesn't make a choice typed. "1-2", "2nd" and "1.5" aren't whole numbers. Any kind of space ends a word.
- Typed text is compared with a label as texts are in a condition, so accents count, and so do spaces inside it. A choice's code doesn't name it.
- Typing Other at two labels "Other" says that several match, even beside "Other car". Tab picks one.
- At a typed choice, text that matches nothing doesn't fall back on the pick. The pick stays, and counts again if the text is erased. Esc drops both.

### Finishing and resuming
- An interview may be finished with gaps, after a confirmation. The gaps are exported as "unanswered", and so are the questions that never came up because of them. A list that wasn't ended is exported as "unanswered", without its items.
- Changing a finished interview reopens it, and it isn't exported until it's finished again. Giving the same reply again, or clearing a question that has none, isn't a change.
- A resumed interview opens at its first gap. Text or ticks that weren't entered aren't kept.
- A change that can't be saved isn't made, and the screen says so. On a failing disk, it may still turn out to be there when the interview is resumed.

### Questionnaires
- An interview keeps the questionnaire that it began with, so an edit to the file only reaches new interviews. A record has the survey's title, and doesn't say which version was asked.
- The questionnaire of a saved interview may have three things that are mistakes in a file. A stray backslash is dropped, and a `{` after a quotation's bar is shown. A CR with no LF after it is read as a space, and doesn't end a comment.
- In a file, such a CR is reported ahead of any other mistake.
- `at most` may be more than the number of choices.
- A section's choice, or a `choice` with `from`, may be compared with an exclusive choice, which it never equals.
- A `for` can't be inside another over the same list or `multi`, and blocks or conditions can't nest more than 1,000 deep. `and`, `or`, `not` and `count` can't be names.

### The folder and the commands
- Only one `run` can use a folder at a time, but `export` works beside it.
- After the folder is renamed, `e` says that it exported to "the folder that was data". Other messages use the old name.
- A file in the folder may be a link only if it leads straight to a file in or below the folder, as `kept/counter.json` does. An interview that's a link can be opened and exported, but not changed.
- An interview's file that can't be read is listed as unreadable and left alone. Nothing is exported until it's mended or moved out of the folder. That includes a file in which two items have the same id, whose ticks break rule 7 or aren't in the questionnaire's order, or in which a `choice` with `from` has an answer that it could never offer.
- An interview from before there were `multi` questions is rewritten in today's format when it's next saved. An earlier version of the program lists that as unreadable.
- The exit code is 1 for a failure, 2 for a wrong command line and 130 after Ctrl-C.
