# Notes

## Open questions
SPEC.md is a brief, so these were decided without the owner.

- **Which content labels are there?** Four, in rising order: `all_ages`, `r15`, `r18` and `r18g`. A viewer who accepts one accepts those below it, so nobody can ask for `r18g` without `r18`.
- **What does a shared name mean when a work has both series?** It stays unresolved. The service doesn't guess, and doesn't take both.
- **Should a rule be able to show a work to more people?** It can, by supplying a tag whose absence another rule needed. The label still never falls below the artist's, and a preview lists such works too.
- **Are hiragana and katakana the same spelling?** No, since they can name different characters. A curator adds both as aliases.
- **Who may see a saved work?** Its artist and the curators. Viewers are only sample filters, and the service shows them nothing.

## Rules that must always hold
1. I get the same tags whatever order I type mine in, and whatever order the curators wrote their rules in.
2. I get every tag that the rules call for, and no tag without a reason that leads back to what I typed or left out.
3. A rule that would make a tag depend on its own absence is refused, and changes nothing.
4. My work's label is never lower than the one I chose.
5. A viewer is never said to see a work that's above their limit, or has a tag that they muted.
6. A preview saves nothing, and lists just the works that saving the rule would hide or reveal.
7. Only curators change tags, rules and viewers. Only I change my works, and no other artist can read them.
