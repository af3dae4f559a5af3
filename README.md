# Artwork Tag Inference

Members of an illustration community tag the same subject in many ways, and one name can belong to several characters. This HTTP service works out a work's full set of tags from the names that its artist typed. It then gives the work a content label and says who would see it, with a reason for each answer.

Curators keep a *catalog* of three things, and can preview what an edit to it would do to the saved works.
- A **tag** has an id and aliases, which are its names. It may also have a label, and the series that it belongs to. The labels rise from `all_ages` through `r15` and `r18` to `r18g`.
- A **rule** adds its `then` tag to a work that has all the tags in `when` and none of those in `unless`. It's *running* unless a curator has paused it.
- A **viewer** is a sample filter, which accepts labels up to a limit and may mute some tags.

The tags that a name could stand for are its *meanings*, and a name with several is *shared*. A *clue* to a meaning is a tag that the work has anyway and that points to it, such as its series. A shared name *resolves* if just one of its meanings has a clue. Otherwise it's *unresolved* and adds no tag, though its meanings can still raise the label or hide the work. NOTES.md has the exact rules.

## Run it

    stet build
    ADMIN_NAME=admin ADMIN_PASSWORD='a long password' tmp/main

The server listens on 127.0.0.1:8080 and keeps its data in data/. `HOST`, `PORT` and `DATA` change those. The admin is the first curator, and appoints the others.

If an admin's password is lost or stolen, restart with an `ADMIN_NAME` that no member has. That adds an admin, who can dismiss the earlier ones. The curators that those appointed stay, so look through `GET /curators` too.

## Try it

In another shell, log in as the admin, and sign up as an artist:

```sh
enter() { curl -s 127.0.0.1:8080$1 --json "$2" | sed 's/.*"token":"\([^"]*\)".*/\1/'; }
ADMIN=$(enter /login '{"name":"admin","password":"a long password"}')
ANN=$(enter /join '{"name":"ann","password":"another long password"}')
api() { curl -s -H "Authorization: Bearer $1" -X $2 127.0.0.1:8080$3 --json "$4"; echo; }
```

Two series each have a character called レム. A work that isn't fan art counts as original.

```sh
api $ADMIN PUT /tags/rezero '{"aliases":["リゼロ","Re:Zero"]}'
api $ADMIN PUT /tags/deathnote '{"aliases":["デスノート"]}'
api $ADMIN PUT /tags/rem_rezero '{"aliases":["レム","Rem"],"series":["rezero"]}'
api $ADMIN PUT /tags/rem_deathnote '{"aliases":["レム","Rem"],"series":["deathnote"]}'
api $ADMIN PUT /tags/blood '{"aliases":["流血"],"label":"r15"}'
api $ADMIN PUT /tags/fanart '{}'
api $ADMIN PUT /tags/original '{}'
api $ADMIN PUT /rules/rezero '{"when":["rezero"],"then":"fanart"}'
api $ADMIN PUT /rules/original '{"unless":["fanart"],"then":"original"}'
api $ADMIN PUT /viewers/no_spoilers '{"up_to":"r18","muted":["rem_deathnote"]}'
api $ANN POST /inferences '{"tags":["ﾚﾑ","リゼロ","流血","青髪"],"label":"all_ages"}'
```
```json
{
  "tags": [
    {"tag":"blood","reason":{"kind":"named","names":[{"name":"流血","clues":[]}]}},
    {"tag":"fanart","reason":{"kind":"inferred","rule":"rezero","present":["rezero"],"absent":[]}},
    {"tag":"rem_rezero","reason":{"kind":"named","names":[{"name":"ﾚﾑ","clues":["rezero"]}]}},
    {"tag":"rezero","reason":{"kind":"named","names":[{"name":"リゼロ","clues":[]}]}}
  ],
  "unresolved": [{"name":"青髪","reason":"unknown","candidates":[]}],
  "blocked": [{"tag":"original","rule":"original","by":["fanart"]}],
  "label": {"value":"r15","chosen":"all_ages","raised_by":[{"label":"r15","source":{"tag":"blood"}}]},
  "audience": [
    {"viewer":"all_ages","sees":false,"hidden_by":[{"label":"r15"}]},
    {"viewer":"r15","sees":true,"hidden_by":[]},
    {"viewer":"r18","sees":true,"hidden_by":[]},
    {"viewer":"r18g","sees":true,"hidden_by":[]},
    {"viewer":"no_spoilers","sees":true,"hidden_by":[]}
  ]
}
```

The series リゼロ was the clue that resolved ﾚﾑ, and the tag `blood` raised the label.

Now save a work, and preview a rule. The preview lists 鬼化, since the rule would hide it from `all_ages`. The last rule is refused, because `original` would depend on its own absence.

```sh
api $ANN POST /works '{"title":"鬼化","tags":["レム","リゼロ"],"label":"all_ages"}'
api $ADMIN POST /rules/oni/preview '{"when":["rem_rezero"],"then":"blood"}'
api $ADMIN PUT /rules/circular '{"when":["original"],"then":"fanart"}'
```

## Routes

| Route | Who | Body |
|-|-|-|
| `POST /join`, `POST /login` | anyone | `name`, `password` |
| `POST /logout`, `DELETE /me` | a member | `password`, to leave more than ten minutes after logging in |
| `POST /inferences` | a member | `tags`, `label`. Nothing is saved |
| `POST /works`, `PUT /works/:id` | the artist | `title`, `tags`, `label` |
| `GET /works`, `GET` or `DELETE /works/:id` | the artist | |
| `GET /tags`, `/tags/:id`, `/rules`, `/rules/:id`, `/viewers` | a member | |
| `PUT` or `DELETE /tags/:id` | a curator | `aliases`, `series`, and the least `label` of a work that has it |
| `PUT` or `DELETE /rules/:id` | a curator | `when`, `unless`, `then`, `paused` |
| `POST /rules/:id/pause`, `POST /rules/:id/resume` | a curator | |
| `PUT` or `DELETE /viewers/:id` | a curator | `up_to` (a label), `muted` |
| `POST /rules/:id/preview` | a curator | the rule, as for `PUT` |
| `POST /changes`, `POST /changes/preview` | a curator | `tags`, `rules`, `viewers`, `version` |
| `GET /curators`, `PUT` or `DELETE /curators/:name` | an admin | |
| `GET /healthz` | anyone | |

A refused edit gets 409, with an `error` code and a `message`.

A *change* is several edits that are saved together. Its `tags`, `rules` and `viewers` each map ids to a definition, or to `null` to delete it, as in `{"tags":{"blood":null,"bleeding":{"aliases":["流血"],"label":"r15"}}}`. Its preview lists the works whose audience would change, and `?show=all` adds those whose tags or unresolved names would. Send the preview's `version` with its later pages and with the save, so that they're refused as `stale` if the catalog has been edited since.

Lists and previews come in pages. `?limit=` is 1 to 200 items, and 50 by default. Pass a page's `next` as `?from=` until it's null. A preview's page may end early, so **an empty page isn't the last unless `next` is null.** `GET /viewers` is always one page.

## Known limits

- **Shared names are tried one at a time,** so a label that only two of them would bring together is missed.
- **A near miss of a name raises nothing.** `流血` gets `r15`, while `#流血` is unknown.
- **An edit can take the label off saved works with no warning,** as when a tag is deleted or its alias becomes shared. Preview the edit as a change first.
- **One artist's work can stop every preview,** if it takes over 25 seconds alone. The reply doesn't say which work it is, and a curator can't skip or delete it. That takes many shared names whose meanings each set off thousands of rules, since one name can then take 2 to 3 seconds.
- **Anyone can fill the server.** Joining is open and there's no quota in bytes, so one artist's works may take about 400 MB of memory. A full server refuses new works.
- **Stored idempotency keys take memory beyond an artist's works.** One artist's 100,000 keys took over 400 MB. Deleting the work or restarting didn't free it, but the artist's leaving did.
- **No route changes a password, or ends a member's other tokens.** A member can shut out someone who has their password only by leaving, which deletes their works.
- **A member's name can look like another's.** `Ａnn` can join beside `ann`, and either could be made a curator.

## What's proved, and what's only tested

`stet prove` checks the proofs, and `stet test --scripts` runs the tests. The proofs cover requests that finish, and trust sign-in and the store.

**These are proved of a work's explanation,** for any catalog.
- It doesn't depend on the order of the artist's names. Its tags, unresolved names, label and audience don't depend on the rules' order or ids, or on whether a rule is paused or deleted.
- The work gets every tag that a running rule calls for. Each of its tags comes from a typed name or from a running rule whose conditions are met, and those reasons never go in a circle. `blocked` has just the running rules that an `unless` kept from adding a tag.
- No name is lost. One with a single meaning always gives its tag, and an unresolved one lists all its meanings. A shared one resolves just when one meaning alone has a clue.
- The label is the highest of the artist's, those of the work's tags, and those that its shared names call for by the rules in NOTES.md. If it's raised, a true reason is given.
- A viewer is said to see the work just when its label is within their limit, they muted none of its tags, and no shared name hides it from them. `hidden_by` gives just those reasons, each once.
- If the work has the series of a character whom one of its names could mean, its label is at least that character's, and no viewer who muted that character sees it.

Those proofs rest on three things that are only tested: which tags a spelling means, which clues a shared name has, and the order of the labels with their built-in viewers. A slip in one of them could give a work too mild a label.

**These are proved of previews, edits and access.**
- A work that a preview checks is listed just when its audience would change, or with `?show=all` its tags or unresolved names. Its entry has just the viewers, tags and names that differ, and both labels. The compiler checks that a preview saves nothing.
- An accepted change makes all of its edits and no others, and one with the wrong version is refused as `stale`. A refused rule changes nothing.
- Pausing or resuming a rule never clashes with the catalog, and alters only that rule's `paused` and the version. Whenever the catalog changes, the version rises by just one.
- Unless the data is edited by other means, no definition comes to name a missing tag, and no tag comes to depend on its own absence. The latter is checked on every call that saves a rule, and what's proved is that the check misses no cycle.
- Only curators change the catalog. Only an artist changes their works, and only they and curators can read them.

**Two rules are checked on every call,** which fails otherwise. Each tag is settled before a rule tests its absence, and an artist has at most 10,000 works.

**The rest is only tested.**
- Explanations, previews and changes are compared with slow models on generated catalogs. That covers the clues shown, the order of lists, that an explanation never panics, that no harmless edit is refused and that a refusal is true.
- Tests of the whole server cover each route's replies and roles, who becomes a curator, that a curator reads a work only in a preview, and that no reply tells another artist of a work. They check that a preview covers each work once and foretells what saving does, and try simultaneous edits, crashes and disk faults.
- The scripts in test/ run the built server with the most rules and shared names allowed, and check that a request that runs out of time fails. slow/previews.stet previews five slow works, and is run only by hand.
