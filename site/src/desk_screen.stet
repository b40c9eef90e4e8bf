// The first screen.
import ./layout { Shell }

view DeskScreen() at "/" in Shell {
  <title>"My desk"</title>
  <h1>"My desk"</h1>
}
