// The theater's pipes.
import ../../src/pipes
import ./layout { Shell }

view PipesScreen() at "/" in Shell {
  live rig = await Server.pipes.list()

  <title>"Pipes"</title>
  <h1>"Pipes"</h1>
  <ul class="list">
    for listed in @rig { <li>{listed.pipe.name}</li> }
  </ul>
}
