# Notes

## Open questions
- **Which course server?** SPEC.md names no API, so the dealer defines a small one. A real server may need an adapter, or changes to src/course_server.stet.
- **Who closes the window?** SPEC.md speaks both of the window closing on the server and of a call that closes it. The dealer only asks for the close when it's told to, so that a publish that's run too early can't cut the students' time short.
- **What if two students' seeds collide?** No function from any id to 64 bits can avoid it, and giving one of them another seed would make their data depend on the roster. So the dealer refuses that roster. For 1,000 students and 10 exercises, the odds are about 1 in 400 billion.
- **Can the server refuse a key that's out of date?** The dealer looks at the datasets and the window before it sends the key, but either could change in between, which is a minute or two if the last calls are slow and retried. Only the server could rule that out, and this API has no way to ask it to.
- **Do exercise numbers start again in each assignment?** SPEC.md makes the seed from the secret, the student and the number alone. So a later assignment that repeats a number and its template repeats the data too, and its answers are already published. With only a new mean and sd, the data is the old data rescaled, and so are the answers. The dealer can't see that, so number the exercises through the whole course. Putting the assignment's name in the seed would end this, but would change all data that's been dealt.
- **May sections share an assignment?** Publishing from one section's roster replaces the key that held the other's answers, without a warning, and so does publishing from a roster that was cut short. A section that's dealt with a mistyped secret isn't noticed either. With a call that lists who has been dealt, the dealer could refuse both.
- **Should `deal` refuse once the window is closed?** It deals a late student, who isn't in the key until `publish` runs again. If the datasets are deleted and dealt again, the old key stays published too, against rule 5, and if the window is reopened, against rule 1. The API has no call to read or withdraw a key.
- **Should `regrade` check the secret?** It works offline, so with a wrong secret it prints plausible data and answers. It could compare them with the server's instead.
- **Should a weak secret be refused?** Any secret is taken, and a student can confirm a guess such as `stats101` from the order of their own values. A least length would lock out a course that already uses a short one.
- **Should `--wait` outlast an outage while the data is checked?** It only outlasts one during a look at the window. Otherwise `publish` exits with 3, and has to be run again.

## Rules that must always hold
1. No answer key is published before the course server has confirmed that the window is closed.
2. The same secret, student and exercise always give the same dataset and the same answer.
3. Two students in a roster never share a seed, and are never dealt the same data for an exercise.
4. A p-value is exactly (resamples at least as extreme + 1) / (resamples + 1), so it's never 0 or above 1.
5. A student's data never changes once it's dealt, and the published key answers the data that was dealt.
6. The course secret and the seeds never leave the teacher's machine.

## Other rules
- Ids are compared exactly, after spaces around them are dropped, so `ann` and `Ann` are two students. That drops no-break and zero-width spaces too, but no other invisible marks. An empty roster, a blank id and a repeated id are refused, but a row of empty cells is skipped.
- An id or an assignment's name that can't be part of a path, such as `..` or one with a slash, is sent there as `~~` and its bytes in hex.
- Any change to a dealt exercise, even to its wording, stops `deal` and `publish`, and so does adding or removing one. To deal again, rename the assignment or delete its datasets on the server, and if its key is out, give the exercises new numbers.
- `publish` doesn't close the window unless everyone in the roster has been dealt.
- Before it sends the key, `publish` checks everyone's data again, and then looks at the window once more.
- The key covers the roster that `publish` was given, and replaces any earlier key.
- Seeds and data are only compared within the roster that a command is given, so deal a whole class from one roster.
- `regrade` refuses a student who isn't in the roster. Compare its datasets with the student's, to see that the secret is right.
- A resample that ties with the observed difference counts as extreme, and a two-sided test compares absolute differences. A p-value isn't reduced.
- Means and an interval's ends are rounded to four places, with a half going to the even digit.
- A call gets 30 seconds, and up to four attempts if its failure may pass. The key gets one, since the window could be reopened between attempts.
- `--wait` looks every 5 seconds. It carries on through outages and unreadable replies, but ends at a 401, 403 or 404.
