// Does a lab's work by calling the server as the page would, and reads back the answers. A `seen_`
// helper gives what someone's screen has, which a call that decides something has to bring.
import calls { Edit, Seen }
import server/scenarios { TestClient }
import ../../share/billing { Figures }
import ../../share/money { Cost }
import ../../share/reads { Reads, SomeReads, short }
import ../bills
import ../grant_name { TypedGrant }
import ../grants { MadeOut }
import ../holds { HoldNotice }
import ../next_run { Choices, Plan }
import ../projects { Details, Wanted }
import ../results { Basis }
import ../state { ProjectName }

pub const million = 1_000_000

// ## Projects

pub fn add_project(researcher: TestClient, name: ProjectName, reads: SomeReads) -> Int {
  researcher.send(Server.projects.add(reads, Details { name }))
}

pub fn seen_request(researcher: TestClient, number: Int) -> Seen<Wanted> {
  Seen.of(researcher.send(Server.projects.one(number)).wanted)
}

pub fn resize_to(researcher: TestClient, number: Int, total: SomeReads) {
  researcher.send(Server.projects.resize(seen_request(researcher, number), total))
}

pub fn seen_hold(viewer: TestClient, number: Int) -> Seen<HoldNotice> {
  Seen.of(viewer.send(Server.holds.of_project(number)) else panic("it isn't on hold"))
}

// ## The queue and the draft

// The whole queue, as in "P1 8M short from run 1".
pub fn queue_of(viewer: TestClient) -> List<Text> {
  viewer.send(Server.next_run.draft(none)).lines.map(line => {
    why = if line.place is :shortfall(run) { "short from run {run}" } else { "requested" }
    "{line.project.code} {short(line.reads)} {why}"
  })
}

// The next draft, as a project's code and its reads for each entry that gets any.
pub fn drafted(viewer: TestClient, capacity: Int) -> List<Text> {
  lines = viewer.send(Server.next_run.draft(capacity)).lines
  lines.filter(line => line.planned > 0).map(line => "{line.project.code} {line.planned}")
}

// Each project in a draft, as in "P1 100k + 900k".
pub fn pool_of(technician: TestClient, capacity: Int, choices: Choices) -> List<Text> {
  seen_plan(technician, capacity, choices).value.shares.map(it => {
    "P{it.project} {short(it.reads)}{if it.top_up > 0 { " + {short(it.top_up)}" } else { "" }}"
  })
}

pub fn seen_plan(
  technician: TestClient,
  capacity: SomeReads,
  choices: Choices = Choices {},
) -> Seen<Plan> {
  Seen.of(technician.send(Server.next_run.draft(capacity, choices)).plan)
}

// Returns the run's number.
pub fn place_run(
  technician: TestClient,
  capacity: SomeReads,
  choices: Choices = Choices {},
) -> Int {
  technician.send(Server.next_run.place(seen_plan(technician, capacity, choices), ""))
}

// ## Results

pub fn seen_basis(technician: TestClient, run: Int) -> Seen<Basis> {
  Seen.of(technician.send(Server.results.sheet(run)).basis)
}

pub fn record_run(
  technician: TestClient,
  run: Int,
  cost: Cost,
  received: List<Reads>,
  unassigned: Reads = 0,
) {
  figures = Figures { cost, received, unassigned }
  technician.send(Server.results.record(seen_basis(technician, run), figures))
}

pub fn correct_run(technician: TestClient, run: Int, figures: Figures) {
  technician.send(Server.results.correct(seen_basis(technician, run), figures, "A typo"))
}

// ## Bills

// Each bill that the viewer may see, newest run first, as in "P1 240.00".
pub fn amounts(viewer: TestClient) -> List<Text> {
  viewer.send(Server.bills.list()).map(bill => "{bill.code} {bill.amount}")
}

pub fn seen_bill(viewer: TestClient, project: Int, run: Int) -> Seen<MadeOut> {
  bills = viewer.send(Server.bills.of_project(project))
  bill = bills.first_where(it => it.run == run) else panic("there's no such bill")
  Seen.of(MadeOut { project, run, grant: bill.grant })
}

// Edits the grant of Ann's P1.
pub fn set_grant(ann: TestClient, grant: TypedGrant) {
  details = ann.send(Server.projects.one(1)).details
  _ = ann.send(Server.projects.describe(1, Edit.of(details, Details { ..details, grant })))
}

// The grant on each of P1's bills, oldest first.
pub fn grants_of(viewer: TestClient) -> List<Text> {
  viewer.send(Server.bills.of_project(1)).map(bill => copy bill.grant)
}
