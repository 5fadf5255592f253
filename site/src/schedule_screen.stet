// The first screen.
import ./layout { Club }

view ScheduleScreen() at "/" in Club { <h1>"Sessions"</h1> }
