# Notes

## Open questions about the spec
- **Who skips?** "Skipped" is taken to mean that the questionnaire's conditions passed a question by. One that the interviewer passes by is "unanswered".
- **May an interview be finished with gaps?** Yes, after a confirmation, since a respondent can always stop. The gaps are exported as "unanswered", and so are the questions that were waiting on them.
- **Are a deleted item's answers shelved?** No. They're erased, after a confirmation, because their questions can never apply again. An item that's added later under the same name starts empty.
- **What if the questionnaire file is edited during fieldwork?** An interview keeps the questionnaire that it began with, so an edit only reaches new interviews.

## Rules that must always hold
1. A shelved answer has no effect on which questions are asked, on their wording or on the export.
2. Correcting one answer never loses or changes another, so a shelved answer is back as soon as its question applies again.
3. What was said about one listed item never ends up on another, whichever items are added, renamed or deleted.
4. Skipped, refused and unanswered are never mistaken for each other, or for an answer.
5. After a correction, the form goes to the first question that applies and has no reply.
6. An answer that the screen shows as recorded is still there when the interview is resumed, even after a crash.
7. The export has every finished interview, once, and no other.
