// The order in which requests get their turn at water and room.
import idmap { Id }
import ./cruise { Cruise, Request }

// Every request that gives a number has its turn before any `rest`, which is what those leave.
pub data Turns { numbered: List<Id<Request>> = [], rest_requests: List<Id<Request>> = [] }

// Requests of one kind stay in the order that they're given.
pub fn Turns.of(cruise: Cruise, requests: [Id<Request>]) -> Turns {
  var turns = Turns {}
  for request in requests {
    match cruise.requests.at(request).volume {
      :exactly(_) => turns.numbered.push(request)
      :rest => turns.rest_requests.push(request)
    }
  }

  turns
}

pub fn Turns.in_order(self) -> List<Id<Request>> { @numbered + @rest_requests }
