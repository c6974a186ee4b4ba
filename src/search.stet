// Asks Python for the most convenient batch. search.py answers the port.
import ./fraction { Fraction }
import ./plan { Plan, Proposal, Request }
import ./recipe { Ingredient }

// `stuck` lists the ingredients that can't be measured at the servings wanted.
pub type Answer = found(Proposal) | stuck(List<Ingredient>)

pub port Search {
  // `volumes` has the teaspoons that each of the request's measures holds.
  best_batch(request: Request, volumes: [Fraction]) readonly within forever -> Answer
}

pub data Unworkable { stuck: List<Ingredient> }

pub fn find_plan(request: Request) -> Plan {
  claim if succeeds { result.request == request }

  volumes = request.measures.map(measure => measure.volume())
  :ok(answer) = Search.best_batch(request, volumes) else fail NoAnswer {}
  match answer {
    :found(proposal) => Plan.checked(request, proposal)
    :stuck(stuck) => fail Unworkable { stuck }
  }
}
