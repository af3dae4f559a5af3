# Reviews

## 2027-01-07, of bd8334b

Two bugs, neither of which loses data or gives a wrong label. All of this was seen on the built server.

### Bugs

**1. A few slow works in a row make a preview fail, though none is near the limit.**
- **Input.** Save, by `POST /changes`:
  - tags `t0` to `t5000`, with a rule from each to the next;
  - tags `m0` to `m49`, each with the same 50 aliases `名0` to `名49`, and a rule from each to `t0`;
  - a tag `gore`, labelled `r18g`.

  As an artist, save five works that each have all 50 names. Each gets 201, in about 3 s. Then send `POST /rules/x/preview` with `{"when":["t0"],"then":"gore"}`.
- **Right answer.** A page with the first work or two, and a `next`. README.md says that a page ends "after about five seconds", and NOTES.md that it takes a work of "over 15 seconds alone" to stop a preview.
- **What it did.** It gave 504 after 30 s, with no works and no `next`. So did `POST /changes/preview` with that rule. With `?limit=1`, all five came back, in 6 s each, but nothing tells the curator to try that. With a chain of 2,000, the one page took 11 to 20 s.

**2. An ordinary restart warns that the admin doesn't work.** This one is minor.
- **Input.** Start it by README.md's command, stop it, and start it again by the same command.
- **Right answer.** No warning, since `admin` is a working admin.
- **What it did.** It logged "WARNING: no working admin has the admin's name. … To add an admin, give a new name". Yet `admin` logged in with role 2, and appointed a curator. An operator who follows the advice adds a needless admin, and one who learns to ignore it will miss it when it's true.

### For the owner to decide

README.md or NOTES.md allows each of these, but each could hurt a user.

1. **Two unresolved names can leave an r18 work as `all_ages`.** Let 甲 mean `a1` or `a2`, which both imply `a`, and 乙 mean `b1` or `b2`, which both imply `b`. Let `a` with `b` imply an r18 tag. `["甲","乙"]` gets `all_ages`, though all four readings are r18. `["a1","乙"]` gets `r18`.
2. **Dismissing a stolen admin leaves the curators that they appointed.** One of those then took the label off `blood`. Dismissing a curator takes their name, and no route lists the curators.
3. **One artist's work can stop every preview.** With a chain of 19,000 rules as in bug 1, and a work of 100 such names that was saved before them, even `?limit=1` got 504. The reply doesn't say which work it was, and a curator can't skip or delete it.
4. **Anyone can fill the server.** Joining is open, and one new artist saved 385 MB of works in 9 s.
5. **A member's name can look like another's.** `Ａnn`, and `аnn` with a Cyrillic а, joined beside `ann`. Both could be made curators.
6. **A near miss of a labelled name raises nothing.** `流血` gets `r15`, while `#流血` is `unknown` and gets `all_ages`.

### Tried, with no bug found

- **Answers.** 6,000 random edits, changes and pauses, with both previews in pages and with kills between them, matched a model that was written for this review.
- **Callers.** Strangers, other artists' works, foreign and garbled cursors, repeats with an `idempotency-key`, and malformed bodies.
- **Spellings.** About 15,900 pairs that differ in case, width or composition. Only Turkish ı and three Greek title-case forms didn't match.
- **Limits.** 20,000 of the largest rules with 16 saves or 8 edits at once, changes of 1,000 large edits, and 10,010 works sent at once, of which just 10,000 were saved.
- **Stored data.** A kill among six writers kept all 2,139 accepted changes, and no part of any other. A second server on the same data is refused, and data behind a link works. An emptied journal is refused. One that's cut short after a kill starts from what's left, and logs the cut.
