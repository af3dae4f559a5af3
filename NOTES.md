# Notes

README.md explains the terms, and lists the known limits.

## Open questions
None.

## Rules that must always hold
1. I get the same tags, label and verdicts whatever order I type mine in, and whatever order the curators wrote their rules in.
2. I get every tag that the running rules call for, and no tag without a reason that leads back to what I typed or left out.
3. My work's label is never lower than the one I chose, or than the lowest of an unresolved name's meanings' own labels.
4. A viewer is never said to see a work that's above their limit, or has a tag that they muted. Nor are they if every meaning of one of its unresolved names would bar them.
5. If my work has the series of a character whose shared name I typed, its label is at least that character's, and no viewer who muted that character sees it.
6. No edit leaves a tag depending on its own absence, or a definition that names a missing tag.
7. An edit or a change is saved whole or not at all. Nobody ever sees part of one, even after a crash, and a refused one changes nothing.
8. While a rule is paused, my work has just the tags, label and audience that it would have if the rule were deleted. Pausing or resuming it never alters its `when`, `unless` or `then`, or any other rule.
9. A preview saves nothing, and lists just the works that saving would hide or reveal, unless I ask it to show all. If I then save a change with its preview's `version`, it's either refused as stale, or does to each work that's unedited since just what the preview said.
10. A preview's pages cover each saved work once, however slow the works are. A page or any other request that runs out of time fails and saves nothing, rather than leave a work out or give a milder answer.
11. Only curators change tags, rules and viewers, and the list of curators has just those who can. Only I change my works, and no other artist can read them.

## Other rules

### Spellings
- Spellings are the same name if they differ only in width, case, extra spaces, invisible characters, or 〜 for ～. Control characters and U+FFF9 to U+FFFB count as invisible, U+2800 (blank braille) is a space, and ゛ and ゜ are the wide forms of ﾞ and ﾟ. A name of only control characters, U+2800 or U+FFF9 to U+FFFB isn't refused as blank.
- U+2010 to U+2015 and U+2212 are the same spelling as `-`, ‘ and ’ as `'`, and “ and ” as `"`. So are their small, raised, lowered and vertical forms. The long vowel ー and the kanji 一 aren't dashes.
- Hiragana and katakana are different spellings, and a space between words counts, so 初音 ミク and 初音ミク need an alias each.
- A tag's id can't be another tag's alias, so typing the id always settles a doubt.
- Aliases that an older build saved, and that now match, are one shared name. All its meanings count, even past 50, but no tag can be defined with that alias while 50 others have it. One that now matches another tag's id is ignored, and has to go when its own tag is next defined. Neither clash stops an edit to a tag without that alias.

### Shared names
- A meaning has a clue if the work has that tag or one of its `series`, from names with one meaning and running rules that have no `unless`. So one shared name never settles another. A name that doesn't resolve is `unknown`, `no_clue` or `conflicting_clues`, and blocks no rule.
- A meaning is *suggested* if the work ends up without that tag but with one of its series, however the series came. A series that only a suggested meaning would bring suggests nothing more.
- A meaning *brings* its own tag, and each tag that the work would gain if it were added to those that the names resolved to. Its label is the highest among those tags. It *bars* a viewer if that label is above their limit, or they muted a tag that it brings.
- A meaning is *likely* if it's suggested, or is one of those whose clues conflict. A shared name, resolved or not, calls for the highest label among its likely meanings, and hides the work from each viewer whom any of them bars. A name with `no_clue` also calls for the lowest label among all its meanings, and hides the work from each viewer whom they all bar. None of this adds a tag.

### Explanations
- Rules only add tags, and never remove one that the artist named. Naming a `series` doesn't add it to a work.
- If several rules support a tag, the reason names one of them. A tag that could be a clue gets a reason that needs no shared name. If that's a rule, any shared names that also mean the tag are listed in the reason's `names`.
- `hidden_by` gives muted tags, then each `unresolved_name`, then each `shared_name` that resolved, and then the label. `raised_by` has tags and names in that order too, each name with the highest label that it calls for. A name that's typed twice is listed once for each spelling, there and in `unresolved`.
- A tag that's twice in a rule's `unless`, or twice in a tag's `series`, is listed twice in `blocked` or in the clues.
- Each label has a built-in viewer of the same name, who mutes nothing and can't be changed. The service shows viewers nothing.
- A saved work is explained by the catalog as it is at each read, so an edit applies to old works at once. Its artist may raise or lower the label that they chose. A curator sees it only if their preview lists it.

### Edits and changes
- `PUT` replaces a whole definition, and the last one wins. A rule needs at least one condition. Tags may imply each other, but a cycle through an absence is refused even if no work could set it off.
- A definition may have `"paused":true` wherever a rule is sent, and one without it is running. A paused rule is listed with `paused`, but is never a reason or in `blocked`. Edits are checked as if it were running, so it counts toward a cycle and the limit, and its tags can't be deleted. So resuming is never refused.
- Each accepted edit, change, pause or resumption moves the version by one, even if it alters nothing. A change's `version` may be left out, but null gets 400, so that a client's slip can't turn the check off.
- A change is judged only by the catalog that it would leave. Any refusal but `stale` has `at`, an edit that takes part in the fault, such as `{"rule":"oni"}`. For too many tags, rules or viewers, that's one that it adds, and for a cycle, one of its rules that's in the `cycle`.
- A write that's repeated with the same `idempotency-key` is done once. The repeat gets the first reply, or 409 `already_done` if that was too large to keep.

### Previews and pages
- A preview is refused just as saving would be, and a previewed rule stands in for the saved one with its id. An added viewer counts as having seen every work, and a deleted one is left out. Only a change's preview has `version`, `newly_unresolved` and `newly_resolved`.
- Each page sees the data as it is then. It ends once it cites about 100,000 tags and viewers, where a name counts as eight, or with the work at hand once five seconds are up. It has 30 seconds in all, so none fails if each work can be previewed alone within 20.
- A `?from=` that isn't a page's `next` gets the first page of a list or a preview.

### Members
- Anyone may join as an artist, under any name that's free. One that looks like an e-mail address isn't checked. Leaving deletes a member's works, and keeps what they curated.
- A `role` is 0 for an artist, 1 for a curator, and 2 or more for an admin. A later admin's is higher. `GET /curators` gives each curator's and admin's `name` and `role`, in the order that they joined.
- An admin may dismiss any admin who was added before them. That makes them an artist at once, on the tokens that they hold too, and keeps their works and edits. Any other attempt on an admin's role gets 409 `is_admin`. Admins whom older builds gave the same role can't dismiss each other.
- A start never changes a member's role, so a dismissed admin's `ADMIN_NAME` doesn't bring them back. It warns only if that name isn't a working admin's, and can't be added.

### Sizes
- A work has at most 100 names of 100 characters, and a title of 1 to 200. A change has 1 to 1,000 edits, and a request's body at most 256 KiB.
- An id is 1 to 64 of a-z, 0-9, _ and -. There are at most 200,000 tags, each with 50 aliases and 10 series, and 50 meanings for a name. There are at most 20,000 rules, each with 10 tags in `when` and 10 in `unless`, and 50 viewers besides the built-in ones, each muting 100 tags.
