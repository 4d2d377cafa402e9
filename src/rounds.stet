// Finds a user for each journey, walks it, and says how it went.
import tasks
import ./scripts { Journey }
import ./walks { Patrol }

// Walks all the journeys at the same time.
pub fn walk_each(patrol: Patrol) {
  _ = tasks.map(patrol.plan.journeys, journey => walk_round(patrol, journey))
}

fn walk_round(patrol: Patrol, journey: Journey) {
  loan = patrol.book.borrow(patrol.plan.users_for(journey), journey.name)
    else return Console.print("{journey.name}: no user")
  user = copy loan.user
  if patrol.walk(journey, loan) is some(broke) {
    Console.print("{journey.name}: as {user}, {broke}")
  } else {
    Console.print("{journey.name}: passed as {user}")
  }
}
