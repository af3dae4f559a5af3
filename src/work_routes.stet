// The routes by which artists have their tags explained.
import server/http { Request, SignedIn }
import server/verbs { Verbs }
import ./explanation { Explanation, Submission, explain }
import ./state { database }

pub fn add_routes(edit router: http.Router<Text>) { router.read("POST /inferences", try_tags) }

fn try_tags(_: SignedIn<Text>, request: Request, submission: Submission) -> Explanation {
  database.read(request, state => explain(state.catalog, submission))
}
