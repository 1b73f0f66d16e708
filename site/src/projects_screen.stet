// The first screen, which lists the projects and adds one.
import tab
import ../../share/api { Project, ProjectName }
import ./backend { Backend }

view ProjectsScreen() at "/" {
  var projects: List<Project>? = none
  var problem: Text? = none
  var attempt_count = 0

  task refresh {
    run while tab.visible
    restart on @attempt_count

    loop {
      listed = await Backend.projects() catch error {
        @problem = error.message
        if error.kind is not :unreachable | :failed { return }
        await sleep(1s)
        continue
      }

      @projects = listed.projects
      @problem = none
      return
    }
  }

  fn create(name: ProjectName) {
    // The project may exist even if this fails, so the list is read again either way.
    on_exit(() => @attempt_count += 1)

    await Backend.create_project(name) catch error {
      fail backend.beside_field(error, usual_field: "name")
    }
  }

  <title>"Time-lapse projects"</title>
  <main>
    <h1>"Time-lapse projects"</h1>
    if @problem is some(problem) { <p class="problem" role="alert">{problem}</p> }
    if @projects is some(projects) {
      if projects.is_empty() { <p>"There are no projects yet. Add one for each camera."</p> }
      <ul class="projects">
        for project in projects {
          <li>
            <a href="/projects/{project.name}">{project.name}</a>
            <span class="quiet">{project.frame_count.with_noun("frame", "frames")}</span>
          </li>
        }
      </ul>
    }
    <form
      on.submit={
        await create(form)
        form.reset()
      }
    >
      <label>"New project" <input name="name" placeholder="north-tower"/></label>
      <button>"Add"</button>
    </form>
  </main>
}
