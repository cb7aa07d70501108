// The routes that a customer and their installations call, with the license key.
import error
import server/http { Request, SignedIn }
import server/verbs { Verbs }
import ./access
import ./answers
import ./state { database }

pub fn add_routes(edit router: http.Router<Text>) { router.read("GET /license", show) }

fn show(caller: SignedIn<Text>, request: Request) -> answers.LicenseAnswer {
  id = access.own_license(caller)
  database.read(request, state => {
    answers.describe(id, error.found(state.licenses.get(id)), state.releases)
  })
}
