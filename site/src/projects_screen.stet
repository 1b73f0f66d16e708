// The first screen, which lists the projects and adds one.
import calls
import json
import ../../share/api { Project, ProjectName }
import ./backend { Backend }

view ProjectsScreen() at "/" {
  var projects: List<Project>? = none
  var problem: Text? = none

  fn load() {
    @projects = (await Backend.projects()).projects
    @problem = none
  }

  fn create(name: ProjectName) {
    await Backend.create_project(name) catch error {
      if error.reply is some(reply) and json.try_decode<api.Refusal>(reply) is some(refusal) {
        fail calls.invalid(refusal.message, field: "name")
      }

      fail error
    }

    await load()
  }

  task first_load {
    await load() catch error { @problem = error.message }
  }

  <title>"Time-lapse projects"</title>
  <main>
    <h1>"Time-lapse projects"</h1>
    if @problem is some(problem) { <p class="problem" role="alert">{problem}</p> }
    if @projects is some(projects) {
      if projects.is_empty() { <p>"There are no projects yet. Add one for each camera."</p> }
      <ul class="projects">
        for project in projects {
          <li>
            <a href="/projects/{project.name}">{project.name}</a>
            <span class="quiet">{project.frame_count.with_noun("frame", "frames")}</span>
          </li>
        }
      </ul>
    }
    <form
      on.submit={
        await create(form)
        form.reset()
      }
    >
      <label>"New project" <input name="name" placeholder="north-tower"/></label>
      <button>"Add"</button>
    </form>
  </main>
}
