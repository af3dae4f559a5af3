# Notes

## Open questions
None.

## Rules that must always hold
1. I get the same tags, label and verdicts whatever order I type mine in, and whatever order the curators wrote their rules in.
2. I get every tag that the running rules call for, and no tag without a reason that leads back to what I typed or left out.
3. A rule that would make a tag depend on its own absence is refused, and changes nothing.
4. My work's label is never lower than the one I chose, or than the lowest of an unresolved name's meanings' own labels.
5. A viewer is never said to see a work that's above their limit, or has a tag that they muted. Nor are they if every meaning of one of its unresolved names would bar them.
6. A preview saves nothing, and lists just the works that saving the rule or the change would hide or reveal, unless I ask it to show all.
7. Only curators change tags, rules and viewers. Only I change my works, and no other artist can read them.
8. A request that runs out of time fails, and never gives a milder answer.
9. A change is saved whole or not at all. Nobody ever sees part of one, even after a crash, and a refused one changes nothing.
10. No change leaves a tag depending on its own absence, or a definition that names a missing tag.
11. If I preview and save a change with the same `version`, it's either refused as stale, or does to each work that's unedited since just what the preview said.
12. While a rule is paused, my work has just the tags, label and audience that it would have if the rule were deleted.
13. Pausing or resuming a rule never alters its `when`, `unless` or `then`, or any other rule.
14. If my work has the series of a character whose shared name I typed, its label is at least that character's, and no viewer who muted that character sees it.
15. The list of curators has everyone who can change tags, rules and viewers, and nobody else.
16. A preview's pages cover each saved work once, however slow the works are.

## Other rules
- There are four labels, in rising order: `all_ages`, `r15`, `r18` and `r18g`. A viewer who accepts one accepts those below it, so nobody can ask for `r18g` without `r18`.
- Spellings are the same name if they differ only in width, case, extra spaces, invisible characters, or 〜 for ～. Control characters and U+FFF9 to U+FFFB count as invisible, U+2800 (blank braille) is a space, and ゛ and ゜ are the wide forms of ﾞ and ﾟ. A space between words still counts, so 初音 ミク and 初音ミク need an alias each.
- U+2010 to U+2015 and U+2212 are the same spelling as `-`, ‘ and ’ as `'`, and “ and ” as `"`. So are their small, raised, lowered and vertical forms.
- Hiragana and katakana aren't the same spelling, since they can name different characters. A curator adds both as aliases.
- A name of nothing but control characters, U+2800 or U+FFF9 to U+FFFB isn't refused as blank, since saved data may have one.
- A tag's id is also one of its names, and can't be another tag's alias, so typing the id always settles a doubt. An alias that an older build saved is ignored if it's now the same name as another tag's id. That tag can still be edited, but the alias has to go when its own tag is next defined.
- Aliases that an older build saved may add up to more than 50 meanings for a name. All of them count, but no tag can be defined with that alias while 50 others have it.
- A name with one meaning always resolves. A shared name resolves if just one of its meanings has a clue: the work has that tag already, or one of its `series`. Otherwise it's unresolved, as `no_clue` or `conflicting_clues`. So it stays unresolved when both series are clues: the service doesn't guess, and doesn't take both.
- Clues come from names with one meaning, and from running rules that have no `unless`. One shared name never settles another.
- Naming a `series` doesn't add it to a work. That takes a rule.
- An unresolved name adds no tag and blocks no rule. A shared one is judged by its meanings. A meaning *brings* its own tag, and each tag that the work would gain, by any running rule, if that name had resolved to it while the others stayed as they are. Its label is the highest among those tags. It *bars* a viewer if that label is above their limit, or they muted a tag that it brings.
- With `no_clue`, a name calls for the lowest of its meanings' labels, and hides the work from a viewer if every meaning bars them. With `conflicting_clues`, only the meanings that have clues count. The name calls for the highest of their labels, and hides the work from a viewer if any of them bars that viewer.
- On top of that, a meaning of a shared name, resolved or not, is *suggested* if the work ends up without that tag but with one of its series, however the series came. It brings its own tag, and each that the work would gain if it were added to those that the names resolved to. The name calls for at least the highest label among those, and hides the work from each viewer whom that meaning bars. It adds no tag and is no clue.
- A series that only a suggested meaning would bring suggests nothing more, since the work doesn't have it.
- Rules only add tags, and never remove one that the artist named. Tags may imply each other. A rule needs at least one condition.
- A rule can show a work to more people, by supplying a tag whose absence another rule needed. A preview lists such works too.
- A cycle through an absence is refused even if no work could set it off.
- A paused rule is never a reason, and is never in `blocked`. But edits are checked as if it were running: it counts toward a cycle and toward the 20,000, its tags have to exist, and they can't be deleted. So resuming is never refused.
- Each accepted pause or resumption moves the version by one, even if it alters nothing, as a `PUT` does. So a change that carries the `version` of an earlier preview is stale.
- If several rules support a tag, the reason names one of them. A tag that could be a clue gets a reason that needs no shared name. If that's a rule, any shared names that also mean the tag are listed in the reason's `names`.
- A saved work keeps only what its artist sent, and is explained by the catalog as it is at each read. So a curator's edit applies to old works at once. An artist may change the label that they chose, in either direction.
- A saved work may be seen by its artist, and by any curator whose preview lists it. Viewers are only sample filters, and the service shows them nothing.
- `PUT` replaces a whole definition, and the last one wins. A tag can't be deleted while a rule, a viewer or another tag names it.
- `hidden_by` gives each reason once: muted tags, then unresolved names, then resolved ones, then the label. `raised_by` has tags and names in that order too, each name with the highest label that it calls for. A name that's typed in two spellings is listed in both, as it is in `unresolved`.
- A tag that's twice in a rule's `unless`, or twice in a tag's `series`, is listed twice in `blocked` or in the clues.
- Each label has a built-in viewer of the same name, who mutes nothing and can't be changed.
- A preview stands in for the saved rule with the same id, and is refused just as saving would be. It leaves out works whose audience wouldn't change. Each page sees the data as it is then.
- A preview's page that runs out of its 30 seconds fails, rather than leave a work out. So a work that takes over 25 seconds to preview alone can stop every preview there, until its artist changes it or curators trim the rules.
- A change's `version` may be left out, but null gets 400, so that a client's slip can't turn the check off.
- If a change leaves too many tags, rules or viewers, `at` is one that it adds. For a cycle, it's one of the change's rules that's in the `cycle`.
- A change's names are checked only for the tags that it defines, as for `PUT`. So a clash that an older build saved doesn't stop other changes.
- A `?from=` that isn't a page's `next` gets the first page of a list or a preview, and not an error.
- A write that's repeated with the same `idempotency-key` is done once, and so moves the version once. The repeat gets the first reply, or 409 `already_done` if that was too large to keep.
- Anyone may join as an artist, under any name that's free. One that looks like an e-mail address isn't checked, so it says nothing of who they are. Leaving deletes a member's works, and keeps what they curated.
- An admin may dismiss any admin who was added before them. That makes them an artist at once, on the tokens that they hold too, and their old `ADMIN_NAME` doesn't bring them back. Their works, their edits and the curators that they appointed stay.
- A start warns about `ADMIN_NAME` only if that isn't a working admin's name, and can't be added. It never changes a member's role.
- Dismissing oneself or a later admin, or `PUT /curators` on any admin, gets 409 `is_admin`. Admins that were added before admins could be dismissed count as added together, so none of them can dismiss another.
- The `role` in a login's reply is 0 for an artist, 1 for a curator, and 2 or more for an admin. A later admin's is higher.
- A work has at most 100 names of 100 characters, and a title of 200. An artist has at most 10,000 works. There's no quota in bytes, so one artist's works may take about 400 MB of memory. A few dozen accounts could fill a server, which then refuses new works.
- An id is 1 to 64 of a-z, 0-9, _ and -. There are at most 200,000 tags, each with 50 aliases and 10 series, and 50 meanings for a name. There are at most 20,000 rules, each with 10 tags in `when` and 10 in `unless`, and 50 viewers besides the built-in ones, each muting 100 tags.
