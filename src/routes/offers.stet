// The route that says whose prospect it is, and when they can meet.
import json { Json }
import server/http { Request, SignedIn }
import server/verbs { Verbs }
import ../companies { Company }
import ../offers { Offer, Wish }
import ../ownership { Ownership }
import ../prospects { Prospect }
import ../rivals { Rival }
import ../slots { Minutes }
import ../state { database }
import ./companies as company_routes
import ./limits
import ./paging { PageSize }

pub fn add_routes(edit router: http.Router<Text>) {
  router.with(limits.for_rivals, group => group.read("POST /offers", make_offer))
}

data Inquiry is Json {
  prospect: Prospect,
  minutes: Minutes = slots.usual_minutes,
  from: Moment?,
  limit: PageSize = 50,
}

data OfferView is Json {
  company_id: Text?,  // This is none for a company that isn't on record yet.
  company: Company,
  lookalikes: List<company_routes.CompanyView>,
  rivals: List<Rival>,
  ownership: Ownership,
  offer: Offer,
}

fn make_offer(_: SignedIn<Text>, request: Request, inquiry: Inquiry) -> OfferView {
  wish = Wish(inquiry.from, inquiry.minutes, Clock.now())
  database.read(request, saved => {
    var state = copy saved

    // allow(lost-edit): this is a dry run, which decides a new company just as a booking would.
    id = prospects.find_or_add(edit state, inquiry.prospect, "unsaved")
    decided = ownership.required(state, id)
    lookalikes = state.companies.get_all(prospects.lookalikes(state.companies, id))
    OfferView {
      company_id: if saved.companies.has(id) { id } else { none },
      company: companies.stored(state.companies, id),
      lookalikes: lookalikes.map(((other, company)) => company_routes.view(other, company)),
      rivals: rivals.of_company(state, id),
      offer: offers.offer(state, decided.owner, wish, inquiry.limit),
      ownership: decided,
    }
  })
}
