// The routes that the developer's build system and shop call.
import error
import json { Json }
import server/http { Created, Reply, Request, Response, Staff }
import server/verbs { Verbs }
import ./releases { Release, Version }
import ./state { database }

pub fn add_routes(edit router: http.Router<Text>) { router.write("POST /releases", publish) }

data NewRelease is Json { version: Version }
data ReleaseAnswer is Json { version: Version, published_at: Moment }

fn publish(caller: Staff<Text>, request: Request, new: NewRelease) -> Response {
  database.write(request, caller, (state, tx) => {
    if state.releases.has(new.version) {
      fail error.conflict("That version has already been published.", code: "already_published")
    }

    state.releases.insert(new.version, Release { published_at: tx.now })
    Created(ReleaseAnswer { version: new.version, published_at: tx.now }).respond()
  })
}
