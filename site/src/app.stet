import ./project_screen
import ./projects_screen

view NotFound() at else {
  <title>"Not found"</title>
  <main>
    <h1>"There's no such page"</h1>
    <p><a href="/">"All projects"</a></p>
  </main>
}
