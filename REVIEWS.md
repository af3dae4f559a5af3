# Reviews

## 2027-01-07, of bd8334b

Two bugs, neither of which loses data or gives a wrong label. All of this was seen on the built server.

### Bugs

**1. A few slow works in a row make a preview fail, though none is near the limit.**
- **Input.** Save, by `POST /changes`:
  - tags `t0` to `t5000`, with a rule from each to the next;
  - tags `m0` to `m49`, each with the same 50 aliases `名0` to `名49`, and a rule from each to `t0`;
  - a tag `gore`, labelled `r18g`.

  As an artist, save five works that each have all 50 names. Each gets 201, in about 3 s. Then send `POST /rules/x/preview` with `{"when":["t0"],"then":"gore"}`.
- **Right answer.** A page with the first work or two, and a `next`. README.md says that a page ends "after about five seconds", and NOTES.md that it takes a work of "over 15 seconds alone" to stop a preview.
- **What it did.** It gave 504 after 30 s, with no works and no `next`. So did `POST /changes/preview` with that rule. With `?limit=1`, all five came back, in 6 s each, but nothing tells the curator to try that. With a chain of 2,000, the one page took 11 to 20 s.

**2. An ordinary restart warns that the admin doesn't work.** This one is minor.
- **Input.** Start it by README.md's command, stop it, and start it again by the same command.
- **Right answer.** No warning, since `admin` is a working admin.
- **What it did.** It logged "WARNING: no working admin has the admin's name. … To add an admin, give a new name". Yet `admin` logged in with role 2, and appointed a curator. An operator who follows the advice adds a needless admin, and one who learns to ignore it will miss it when it's true.

### For the owner to decide

README.md or NOTES.md allows each of these, but each could hurt a user.

1. **Two unresolved names can leave an r18 work as `all_ages`.** Let 甲 mean `a1` or `a2`, which both imply `a`, and 乙 mean `b1` or `b2`, which both imply `b`. Let `a` with `b` imply an r18 tag. `["甲","乙"]` gets `all_ages`, though all four readings are r18. `["a1","乙"]` gets `r18`.
2. **Dismissing a stolen admin leaves the curators that they appointed.** One of those then took the label off `blood`. Dismissing a curator takes their name, and no route lists the curators.
3. **One artist's work can stop every preview.** With a chain of 19,000 rules as in bug 1, and a work of 100 such names that was saved before them, even `?limit=1` got 504. The reply doesn't say which work it was, and a curator can't skip or delete it.
4. **Anyone can fill the server.** Joining is open, and one new artist saved 385 MB of works in 9 s.
5. **A member's name can look like another's.** `Ａnn`, and `аnn` with a Cyrillic а, joined beside `ann`. Both could be made curators.
6. **A near miss of a labelled name raises nothing.** `流血` gets `r15`, while `#流血` is `unknown` and gets `all_ages`.

### Tried, with no bug found

- **Answers.** 6,000 random edits, changes and pauses, with both previews in pages and with kills between them, matched a model that was written for this review.
- **Callers.** Strangers, other artists' works, foreign and garbled cursors, repeats with an `idempotency-key`, and malformed bodies.
- **Spellings.** About 15,900 pairs that differ in case, width or composition. Only Turkish ı and three Greek title-case forms didn't match.
- **Limits.** 20,000 of the largest rules with 16 saves or 8 edits at once, changes of 1,000 large edits, and 10,010 works sent at once, of which just 10,000 were saved.
- **Stored data.** A kill among six writers kept all 2,139 accepted changes, and no part of any other. A second server on the same data is refused, and data behind a link works. An emptied journal is refused. One that's cut short after a kill starts from what's left, and logs the cut.

## 2027-01-07, a second review, of 37ad941

No new bug. This review looked where the first didn't, and didn't try its two bugs again. The code hasn't changed since, so they're still open. All of this was seen on the built server.

### For the owner to decide

These go on from the list above. README.md or NOTES.md allows each of the first three, and neither speaks of the last two.

7. **A work can have a series that doesn't count as a clue, and so get too mild a label.** Let レム mean an r18 tag in `rezero`, or a harmless one in `deathnote`. With the rule `{"when":["ram"],"then":"rezero"}`, both `["レム","ram"]` and `["レム","ram","deathnote"]` are `r18`. Add `"unless":["cosplay"]` to the rule. It still gives both works `rezero`, but both are now `all_ages`:
   - The first has レム as `no_clue`.
   - The second takes レム for the harmless tag, and lists nothing as unresolved. Yet it has both series, when NOTES.md says that the name "stays unresolved". NOTES.md's next line, on where clues come from, is what the program follows.

   The second also happens with no `unless`, if `ram` is typed as a shared name that resolves.
8. **An edit to a tag can take the label off saved works, with no warning.** A work with `["R-18"]` is `r18`, by an alias of the tag `r18`. Then `PUT /tags/r18_parody` with `{"aliases":["ｒ-18"]}` gets 200, and the work is `all_ages`. The reply doesn't say that another tag has that name. `DELETE /tags/r18` gets 204 and does the same. A curator learns of it only by first previewing the edit as a change.
9. **Punctuation that looks the same makes another name.** `Ｒ－１８` matches the alias `R-18`, but `R−18` (U+2212) and `R‐18` (U+2010) don't, and so raise nothing. Nor does `JoJo’s` match `JoJo's`, or `―` match `—`. As with 〜 and ～, which do match, the keyboard often chooses and not the artist.
10. **A member can't shut out someone who has their password.** No route changes a password, and `POST /logout` leaves the member's other tokens working. The only way out is to leave, which deletes their works.
11. **Repeat keys take memory beyond NOTES.md's 400 MB for an artist's works.** An artist with one work of 30 short names sent 100,000 `PUT`s, each with a new `idempotency-key`, in 19 s, and only then got 429. The server had grown to over 400 MB. It stayed so after the work was deleted, and after a restart, and shrank when the artist left.

### Tried, with no bug found

- **Upgrades.** Data from five earlier builds, stopped cleanly or killed, kept its tags, rules, viewers, works, roles and tokens. Names were matched by today's spellings. The four builds from before pausing refused the upgraded data, so none could lose a pause.
- **Leaving.** With 10,000 of the largest works, during twelve writers, just before a kill, on a full server, and as the last admin. The works left the previews within seconds, and whoever took the name next got no works, role or stored reply.
- **A full server.** Out of memory, it refused new works with 507, but still let people log in, raise a label, pause a rule and preview. It restarted, and added a new admin. When its file couldn't grow, it kept just the 471 works that it had accepted, and their list's cursors worked across restarts.
- **A busy server.** While one artist sent up to 600 slow requests at once, other callers were answered within 0.02 s. Of 64 slow saves, just the 17 that got 201 were kept. A stop during 32 saves finished them all.
- **Limits.** 200,000 tags with 50 aliases each, which restart in 5 s. Nearly 20,000 of the largest rules together with shared names and 50 viewers, in both previews and with a cycle through them.
- **Input.** Repeated and null JSON members, odd query strings and titles, and members whose names have `%`, `?`, `#` or kanji. README.md's commands print the replies that it shows.
