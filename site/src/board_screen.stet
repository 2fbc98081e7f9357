// The first screen, which lists the briefings.
import ./layout { Shell }
import ../../src/briefings

view BoardScreen() at "/" in Shell {
  live briefings = await Server.briefings.list()

  <title>"Briefings"</title>
  <h1>"Briefings"</h1>
  if @briefings.is_empty() {
    <p class="empty">"There are no open briefings."</p>
  }
  for briefing in @briefings { <h3>{briefing.title}</h3> }
}
