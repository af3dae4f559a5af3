// The routes by which artists have their tags explained, and keep their works.
import json { Json }
import server/http { Request, Response, SignedIn }
import server/private_rows { Private }
import server/verbs { Verbs }
import ./access
import ./explanation { Explanation, Submission, explain }
import ./labels { Label }
import ./names { Names }
import ./paging { Page, Wanted }
import ./state { Title, Work, database }

pub fn add_routes(edit router: http.Router<Text>) {
  router.read("POST /inferences", try_tags)
  router.read("GET /works", list_works)
  router.read("GET /works/:id", show_work)
  router.write("POST /works", add_work)
  router.write("PUT /works/:id", replace_work)
  router.write("DELETE /works/:id", delete_work)
}

// It repeats `Work`, so that a field that's added to the stored type isn't one that artists can
// set.
data SentWork is Json { title: Title, tags: Names, label: Label }

fn SentWork.to_work(self) -> Work { Work { title: @title, tags: @tags, label: @label } }

data ListedWork is Json { id: Text, title: Title }

data ExplainedWork is Json {
  id: Text,
  title: Title,
  submitted: Submission,
  explanation: Explanation,
}

fn explained(id: Str, work: Work, take explanation: Explanation) -> ExplainedWork {
  ExplainedWork { id, title: work.title, submitted: work.submission(), explanation }
}

// A handler that saves a work calls this before its change, which other writers have to wait for.
fn explain_now(request: Request, submission: Submission) -> Explanation {
  database.read(request, state => explain(state.catalog, submission))
}

fn try_tags(_: SignedIn<Text>, request: Request, submission: Submission) -> Explanation {
  explain_now(request, submission)
}

fn list_works(caller: SignedIn<Text>, request: Request, wanted: Wanted) -> Page<ListedWork> {
  database.read(request, state => {
    artist = access.artist_for(caller)
    rows = state.works.all().under(artist.id())
    Page.of(rows.page(wanted.from, wanted.limit, ((_, id), stored) => {
      ListedWork { id, title: (try artist.read(stored)).title }
    }))
  })
}

fn show_work(caller: SignedIn<Text>, request: Request, id: Str) -> ExplainedWork {
  database.read(request, state => {
    work = access.artist_for(caller).work(state, id)
    explained(id, work, explain(state.catalog, work.submission()))
  })
}

fn add_work(caller: SignedIn<Text>, request: Request, sent: SentWork) -> Response {
  work = sent.to_work()
  explanation = explain_now(request, work.submission())
  database.write(request, caller, (state, tx) => {
    id = tx.new_id()
    state.works.insert(access.writer_for(tx).key(id), Private(tx.user_id, work))
    http.json_of(201, explained(id, work, explanation))
  })
}

fn replace_work(caller: SignedIn<Text>, request: Request, id: Str, sent: SentWork) -> Response {
  work = sent.to_work()
  explanation = explain_now(request, work.submission())
  database.write(request, caller, (state, tx) => {
    artist = access.writer_for(tx)
    _ = artist.work(state, id)  // This fails unless the artist has such a work.
    state.works.put(artist.key(id), Private(tx.user_id, work))
    http.json_of(200, explained(id, work, explanation))
  })
}

fn delete_work(caller: SignedIn<Text>, request: Request, id: Str) -> Response {
  database.write(request, caller, (state, tx) => {
    artist = access.writer_for(tx)
    _ = artist.work(state, id)
    state.works.remove(artist.key(id))
    http.empty(204)
  })
}
