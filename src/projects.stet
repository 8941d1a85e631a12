// Projects, and what their researchers do to them.
import fields
import server/backend { Tx, User }
import server/private_rows { Private }
import ../share/project_code { code }
import ../share/reads { SomeReads }
import ./access
import ./account
import ./progress { Progress, Status }
import ./request { Request }
import ./state { Description, Grant, Note, ProjectName, State }

// The part of a project that its researcher types.
pub data Details { name: ProjectName, grant: Grant = "", note: Note = "" }

fn Details.to_save(self) -> Description { Description { name: @name, grant: @grant, note: @note } }

pub data Summary {
  key number: Int,
  code: Text,
  name: Text,
  grant: Text,
  researcher: Text,
  status: Status,
  progress: Progress,
}

pub Summary is fields.Fields

fn summarize(db: State, project: access.Project) -> Summary {
  progress = Progress(db.request_of(project.number))
  Summary {
    number: project.number,
    code: code(project.number),
    name: project.description.name,
    grant: project.description.grant,
    researcher: account.name_of(db, project.owner_id),
    status: progress.status(),
    progress,
  }
}

export query list(user: User, db: State) -> List<Summary> {
  access.projects(db, user).map(project => summarize(db, project))
}

// Returns the new project's number.
export mutation add(edit db: State, edit tx: Tx, reads: SomeReads, details: Details) -> Int {
  db.last_project += 1
  db.projects.insert(db.last_project, Private(tx.user_id, details.to_save()))
  db.requests.insert(db.last_project, Request { reads, asked_at: tx.now })
  db.last_project
}
