// Archiving a project: its researcher's button, and the notice on one that's archived.
import widgets/dialog
import ../../src/projects { Overview }

// It asks first only if there's a place in the queue to lose, since Restore can't undo that.
pub view ArchiveButton(project: Overview) {
  <button
    class="ghost"
    on.click={
      if project.was_placed
          or await dialog.confirm(
            "Archive {project.summary.name}?",
            detail: "It loses its place in the queue, and joins the back if you restore it.",
            accept: "Archive it",
          ) {
        await Server.projects.archive(project.summary.number)
      }
    }
  >
    "Archive"
  </button>
}

pub view ArchivedAlert(was_placed: Bool) {
  <p class="alert" role="status">
    <span>
      <strong>"Archived."</strong>
      if was_placed {
        " Its runs and bills stay. If a corrected count leaves it with reads outstanding, it's restored."
      } else {
        " It isn't in the queue, and joins the back if it's restored."
      }
    </span>
  </p>
}
