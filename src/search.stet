// Asks Python for the most convenient batch. search.py answers the port.
import glue
import ./fraction { Fraction }
import ./plan { Plan, Portion, Proposal, Request }
import ./refusal { Refusal }

// `stuck` has each ingredient's portion for the servings wanted, or none if it can't be measured.
pub type Answer = found(Proposal) | stuck(List<Portion?>)

pub port Search {
  // `volumes` has the millilitres that each of the request's measures holds, and `step` has the
  // milligrams in one step of its scale.
  best_batch(request: Request, volumes: [Fraction], step: Fraction?) readonly within forever
    -> ok(Answer) | failed(glue.LibraryError)
}

pub fn find_plan(request: Request) -> Plan {
  claim if succeeds { result.request == request }
  claim if fails Refusal(refused) { refused.request == request }

  volumes = request.measures.map(measure => measure.volume())
  match Search.best_batch(request, volumes, request.scale.map(scale => scale.step_weight())) {
    :ok(:found(proposal)) => Plan.checked(request, proposal)
    :ok(:stuck(portions)) => fail Refusal.checked(request, portions)
    :failed(error) => fail error
    :timed_out | :canceled | :malformed => fail NoAnswer {}
  }
}
