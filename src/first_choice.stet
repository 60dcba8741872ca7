// A call's first choice is its first fully wired route, even if that's a detour. It may take any
// free circuit, while the routes after it have to leave each wire's reserve free.
import ./switchboard { BlockedRoute, Obstacle }

// What blocked the first choice, if that's among the routes that an operator has passed over.
pub fn obstacle(passed_over: [BlockedRoute]) -> Obstacle? {
  // A missing wire is named before anything else, so any other obstacle is on a fully wired route.
  passed_over.first_where(blocked => blocked.obstacle is not :no_wire(_))?.obstacle
}

// Once the first choice has been passed over, the reserves apply to every route that's tried.
pub fn is_among(passed_over: [BlockedRoute]) -> Bool { obstacle(passed_over) is not none }
