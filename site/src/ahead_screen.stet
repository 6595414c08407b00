// The first screen.
import ../../src/trail
import ./layout { NoTrailYet, Shell }

view AheadScreen() at "/" in Shell {
  live details = await Server.trail.details()

  if @details is some(known) { <h1>{known.name}</h1> } else { <NoTrailYet/> }
}
