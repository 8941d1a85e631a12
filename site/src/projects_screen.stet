// The first screen, which lists the projects that the user may see.
import ../../src/projects
import ./layout { Shell }

view ProjectsScreen() at "/" in Shell {
  live summaries = await Server.projects.list()

  <title>"Projects"</title>
  <h1>"Projects"</h1>
  if @summaries.is_empty() {
    <p class="empty">"No projects yet."</p>
  }
  <ul class="list">
    for project in @summaries { <li>{project.name}</li> }
  </ul>
}
