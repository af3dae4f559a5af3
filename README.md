# Artwork Tag Inference

An HTTP service that expands an illustration's tags through aliases and conditional rules, then explains its content label and who would see it. Curators maintain the tags, rules and sample viewers, and can preview which saved works a rule, or any set of edits, would hide.

## Run it

    stet build
    ADMIN_NAME=admin ADMIN_PASSWORD='a long password' tmp/main

It listens on 127.0.0.1:8080 and keeps its data in data/. `HOST`, `PORT` and `DATA` change those. The admin is the first curator, and appoints the others.

If an admin's password is lost or stolen, restart with an `ADMIN_NAME` that no member has. That adds an admin, who can dismiss the earlier ones by `DELETE /curators/:name`. The curators that those appointed stay, so look through `GET /curators` too. It lists each curator and admin as `{"name":"eve","role":1}`, in the order that they joined. An admin's role is 2 or more.

## Try it

In another shell, log in as the admin, and sign up as an artist:

```sh
enter() { curl -s 127.0.0.1:8080$1 --json "$2" | sed 's/.*"token":"\([^"]*\)".*/\1/'; }
ADMIN=$(enter /login '{"name":"admin","password":"a long password"}')
ANN=$(enter /join '{"name":"ann","password":"another long password"}')
api() { curl -s -H "Authorization: Bearer $1" -X $2 127.0.0.1:8080$3 --json "$4"; echo; }
```

Two series each have a character called レム. A work that isn't fan art counts as original.

```sh
api $ADMIN PUT /tags/rezero '{"aliases":["リゼロ","Re:Zero"]}'
api $ADMIN PUT /tags/deathnote '{"aliases":["デスノート"]}'
api $ADMIN PUT /tags/rem_rezero '{"aliases":["レム","Rem"],"series":["rezero"]}'
api $ADMIN PUT /tags/rem_deathnote '{"aliases":["レム","Rem"],"series":["deathnote"]}'
api $ADMIN PUT /tags/blood '{"aliases":["流血"],"label":"r15"}'
api $ADMIN PUT /tags/fanart '{}'
api $ADMIN PUT /tags/original '{}'
api $ADMIN PUT /rules/rezero '{"when":["rezero"],"then":"fanart"}'
api $ADMIN PUT /rules/original '{"unless":["fanart"],"then":"original"}'
api $ADMIN PUT /viewers/no_spoilers '{"up_to":"r18","muted":["rem_deathnote"]}'
api $ANN POST /inferences '{"tags":["ﾚﾑ","リゼロ","流血","青髪"],"label":"all_ages"}'
```
```json
{
  "tags": [
    {"tag":"blood","reason":{"kind":"named","names":[{"name":"流血","clues":[]}]}},
    {"tag":"fanart","reason":{"kind":"inferred","rule":"rezero","present":["rezero"],"absent":[]}},
    {"tag":"rem_rezero","reason":{"kind":"named","names":[{"name":"ﾚﾑ","clues":["rezero"]}]}},
    {"tag":"rezero","reason":{"kind":"named","names":[{"name":"リゼロ","clues":[]}]}}
  ],
  "unresolved": [{"name":"青髪","reason":"unknown","candidates":[]}],
  "blocked": [{"tag":"original","rule":"original","by":["fanart"]}],
  "label": {"value":"r15","chosen":"all_ages","raised_by":[{"label":"r15","source":{"tag":"blood"}}]},
  "audience": [
    {"viewer":"all_ages","sees":false,"hidden_by":[{"label":"r15"}]},
    {"viewer":"r15","sees":true,"hidden_by":[]},
    {"viewer":"r18","sees":true,"hidden_by":[]},
    {"viewer":"r18g","sees":true,"hidden_by":[]},
    {"viewer":"no_spoilers","sees":true,"hidden_by":[]}
  ]
}
```

Save a work, and preview a rule that would hide it from `all_ages`. The last rule is refused, with the cycle that it would make.

```sh
api $ANN POST /works '{"title":"鬼化","tags":["レム","リゼロ"],"label":"all_ages"}'
api $ADMIN POST /rules/oni/preview '{"when":["rem_rezero"],"then":"blood"}'
api $ADMIN PUT /rules/circular '{"when":["original"],"then":"fanart"}'
```

## Several edits as one change

A change has `tags`, `rules` and `viewers`, each optional. Each maps ids to a definition, as for `PUT`, or to `null`, which deletes it. It holds 1 to 1,000 edits, within a body of 256 KiB. It's judged only by the catalog that it would leave, and is saved whole or not at all.

Going on from above, save the rule `oni`. Then rename `blood` to `bleeding`, along with the rule that names it:

```sh
api $ADMIN PUT /rules/oni '{"when":["rem_rezero"],"then":"blood"}'
RENAME='"tags":{"blood":null,"bleeding":{"aliases":["流血","blood"],"label":"r15"}},
  "rules":{"oni":{"when":["rem_rezero"],"then":"bleeding"}}'
api $ADMIN POST '/changes/preview?show=all' "{$RENAME}"
```
```json
{
  "version": 11,
  "items": [{
    "artist":"…","work":"…","title":"鬼化","submitted":{"tags":["レム","リゼロ"],"label":"all_ages"},
    "hidden_from":[],"revealed_to":[],"gained_tags":["bleeding"],"lost_tags":["blood"],
    "label_before":"r15","label_after":"r15","newly_unresolved":[],"newly_resolved":[]
  }],
  "checked": 1,
  "next": null
}
```

The work keeps its label and its audience. Save the change with the `version` that the preview saw:

```sh
api $ADMIN POST /changes "{\"version\":11,$RENAME}"
```
```json
{"version":12}
```

- **The version** rises by one with each accepted change, each accepted `PUT` or `DELETE` of a tag, rule or viewer, and each pause or resumption. A change that carries any other version gets 409 `stale`. So send the first page's `version` with the later pages too, and then with the save.
- **A preview** lists the works whose audience would change. An added viewer counts as having seen every work, and a deleted one is left out. `?show=all` also lists works that gain or lose a tag, or have a name that's `newly_unresolved` or `newly_resolved`.
- **A refusal** other than `stale` has `at`, one edit that takes part in the fault, such as `{"rule":"oni"}`.

## Pausing a rule

A paused rule is kept and listed, but works are explained as if it weren't there. Going on from above, pause `rezero`:

```sh
api $ADMIN POST /rules/rezero/pause
```
```json
{"id":"rezero","when":["rezero"],"unless":[],"then":"fanart","paused":true}
```

鬼化 at once has `original` in place of `fanart`. Resume the rule, and it's fan art again:

```sh
api $ADMIN POST /rules/rezero/resume
```
```json
{"id":"rezero","when":["rezero"],"unless":[],"then":"fanart"}
```

- **A definition may have `"paused":true`,** in `PUT`, in a change or in a preview. That saves a draft, or shows what a pause would do. Left out, it's false, so a `PUT` without it resumes the rule.
- **A paused rule still counts** toward a cycle and toward the 20,000, and its tags can't be deleted. So it can always be resumed.

## Spellings

Width, case, extra spaces and invisible characters don't make another name, and nor does the keyboard's choice of dash or quote. So `Ｒ―１８` matches the alias `R-18`, and `JoJo’s` matches `JoJo's`. NOTES.md lists the marks.

**The long vowel ー and the kanji 一 aren't dashes,** so `Rー18` needs an alias of its own.

Aliases that an older build saved, and that now match, are one shared name. That can lower a work's label, as sharing any alias can. One that now matches another tag's id is ignored.

## Shared names

A shared name that stays unresolved adds no tag, but each of its meanings is tried with all the running rules. With no clue, the name raises the label or hides the work as far as every meaning would. With conflicting clues, it does so as far as any meaning with a clue would. `raised_by` and `hidden_by` then give it as `{"unresolved_name":"レム"}`. NOTES.md has the exact rule.

**A shared name may still resolve to the wrong character,** or stay unresolved though the work has the right series. A series is no clue if it only comes from a rule with an `unless`, or from another shared name. But a meaning that the work lacks is *suggested* if the work ends up with one of its series, however that came. The name then raises the label and hides the work at least as far as that meaning would, though the tags stay as they are. If the name resolved, `raised_by` and `hidden_by` give it as `{"shared_name":"レム"}`.

**Meanings are tried one at a time,** so what only two of them would bring together is missed.

Each meaning that's tried takes a pass over the rules that could apply to the work. A request that runs out of time fails with a 5xx and saves nothing, and never gives a milder answer. These were measured on the built server:

| The work's unresolved names | The rules | Time |
|-|-|-|
| 100, with 50 meanings each | One for each meaning | 0.04 s |
| 1, with 50 meanings | Each meaning sets off nearly 20,000 of the largest | 2 to 3 s |
| 100, with 50 meanings each | The same, which is the largest case allowed | It would take about 5 minutes, so it fails after 30 s |

## Routes

| Route | Who | Body |
|-|-|-|
| `POST /join`, `POST /login` | anyone | `name`, `password` |
| `POST /logout`, `DELETE /me` | a member | `password`, to leave more than ten minutes after logging in |
| `POST /inferences` | a member | `tags`, `label`. Nothing is saved |
| `POST /works`, `PUT /works/:id` | the artist | `title`, `tags`, `label` |
| `GET /works`, `GET` or `DELETE /works/:id` | the artist | |
| `GET /tags`, `/tags/:id`, `/rules`, `/rules/:id`, `/viewers` | a member | |
| `PUT` or `DELETE /tags/:id` | a curator | `aliases`, `series`, and the least `label` of a work that has it |
| `PUT` or `DELETE /rules/:id` | a curator | `when` (all present), `unless` (all absent), `then`, `paused` |
| `POST /rules/:id/pause`, `POST /rules/:id/resume` | a curator | |
| `PUT` or `DELETE /viewers/:id` | a curator | `up_to` (a label), `muted` |
| `POST /rules/:id/preview` | a curator | the rule, as for `PUT` |
| `POST /changes` | a curator | `tags`, `rules`, `viewers`, `version` |
| `POST /changes/preview` | a curator | the same. `?show=` is `audience`, the default, or `all` |
| `GET /curators`, `PUT` or `DELETE /curators/:name` | an admin | |
| `GET /healthz` | anyone | |

Labels rise from `all_ages` through `r15` and `r18` to `r18g`. A refused edit gets 409, with an `error` code and a `message`.

Lists and previews come in pages, of `?limit=` items. Pass a page's `next` as `?from=` until it's null. A preview's page also ends once it cites about 100,000 tags and viewers, where a name counts as eight, or with the work at hand once five seconds are up, which was some 40,000 works of ten names when measured. So **an empty page isn't the last unless `next` is null.** If each work can be previewed alone within 20 seconds, no page runs out of time, whatever the `limit`.

## What's proved, and what isn't

The proofs cover requests that finish, and trust sign-in and the store. The *catalog* is the saved tags, rules and viewers, and a *running* rule is one that isn't paused.

Proved of a work's explanation, for any catalog:
- It's the same whatever order the artist's names are in.
- Its tags, its unresolved names, its label and who sees it don't depend on the rules' order or ids, or on whether a rule is paused or deleted. The rule that's given as a reason may differ.
- The work gets every tag that a running rule calls for. Each of its tags is a meaning of a name that the artist typed, or comes from a running rule whose conditions are met. Those reasons never go in a circle.
- No name is lost. One with a single meaning always gives its tag, and an unresolved one lists all its meanings.
- `blocked` has just the running rules whose `when` is met and whose tag the work lacks, each with the tags that stopped it.
- The label is the highest of the artist's, those of the work's tags, and those that its shared names call for. If it's raised, a true reason is given.
- Each viewer is said to see the work just when its label is within their limit, they muted none of its tags, and no shared name hides it from them. `hidden_by` gives just those reasons, each once.
- A shared name raises the label and hides the work just as "Shared names" says. That's one name at a time, so two together may call for more than the work gets.
- If the work has the series of a character whom one of its names could mean, its label is at least that character's, and no viewer who muted that character sees it.

**Those proofs take three things as given, which are only tested:** which tags a spelling means, which clues a shared name has, and the order of the labels with their built-in viewers. A slip in one of them could give a work too mild a label, or too wide an audience. Given the clues, it's proved that a shared name resolves just when one meaning alone has a clue, and to that meaning.

Proved of previews, for each work that they check:
- A work is listed just when the rule or the change would alter who sees it. Its entry has just the viewers that it's hidden from and revealed to, the tags gained and lost, and both labels.
- With `?show=all`, it's also listed if its tags or its unresolved names would differ. A change's entry has just the names that enter and leave `unresolved`.

That a preview checks every saved work is only tested. The compiler checks that it saves nothing.

Proved of edits:
- An accepted change makes all of its edits and no others. One that carries the wrong version is refused as `stale`, whatever else is wrong with it.
- A refused rule changes nothing.
- Pausing or resuming a saved rule never clashes with the rest of the catalog, and alters only that rule's `paused` and the version. That the pause route pauses, and the resume route resumes, is only tested.
- Whenever a tag, rule or viewer changes, the version rises by just one. It never falls.
- No tag, rule or viewer comes to name a missing tag.
- No tag comes to depend on its own absence, even through paused rules. This is checked on every call that saves a rule, and what's proved is that the check misses no cycle.

The last two assume that the data was never edited by other means.

Proved of who may do what:
- Only curators change tags, rules and viewers.
- An artist's works can be changed only by that artist, and read only by that artist and by curators. That a curator reads them only through a preview is only tested.

Who becomes a curator is only tested: that only an admin appoints one, and which admin may dismiss which. So is the list of curators: that it has just those who can edit, and that only an admin reads it.

Checked on every call, which fails otherwise:
- Rules are applied in an order that settles each tag before its absence is tested.
- An artist has at most 10,000 works.

Also only tested:
- That an explanation never panics, that no harmless rule is refused, and that a refusal's cycle is a real one.
- The clues that a reply shows, and the order of its lists. Whole explanations and the impact of a rule or a change are compared with a slow model, src/model.tests, on generated catalogs.
- That the preview route lists just the works whose audience changes when the rule is then saved, and that its pages cover each work once, whether they end by size or by time, and fit in memory.
- That a page begins no work after five seconds. slow/previews.stet, which the gate doesn't run, previews five slow works on the built server.
- That no harmless change is refused, and that a refusal's `error` and `at` are true. Generated changes are compared with a slow model, in src/changes.tests.
- That saving a change does just what its preview said, and that nobody sees part of one, through crashes and disk faults.
- That an edit that alters nothing still moves the version, and that nothing but an accepted edit does.
- That a request that runs out of time fails. test/shared_names.stet tries a save and both previews on the built server, with 100 names of 50 meanings each.
- That no reply tells another artist of a work, as by a count or a refusal.
- Paging, the replies that routes send, the roles that they ask for, simultaneous edits, and keeping data through crashes and disk faults.
- The limits. test/run.stet runs the built server with 20,000 of the largest rules, all applying to one work, and saves a change of 1,000 edits there within five seconds. Other tests bound the work of inference, in any order of the rules, with tags that imply each other, and with 20,000 paused rules.
