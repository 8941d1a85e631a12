// Plays random work on the server and on a slow model, and compares them after each step. The model
// is written from the rules and shares no code with the server. It gives every read its own ticket.
import calls { Edit, Seen }
import random
import server/scenarios { TestClient, kill, move_clock, start, wait }
import ../share/billing { Figures }
import ../share/money { Money }
import ../share/reads { Reads }
import ./bills
import ./grants
import ./helpers/accounts { joined, signed_in }
import ./helpers/lab_calls { place_run, resize_to, seen_basis, seen_bill, seen_hold }
import ./holds
import ./main { play }
import ./next_run { Choice, Choices }
import ./pool { Settings }
import ./projects { Details }
import ./queue { Entry, draft }
import ./request { turn_on }
import ./results
import ./runs

// Tickets sort by their place in the queue: (0, run) for a shortfall, and (1, step) for a request.
type Ticket = (Int, Int)

type Event = asked(total: Int, step: Int) | ran(run: Int, planned: Int, received: Int)

data Account {
  history: List<Event>,
  on_machine: Int = 0,
  is_held: Bool = false,
  is_archived: Bool = false,
  was_placed: Bool = false,
  grant: Text = "",
  billed_to: List<Text> = [],  // the grant on each of its bills, oldest first
}

// `billed` has the reads that each run charged for.
data Standing {
  requested: Int = 0,
  delivered: Int = 0,
  tickets: List<Ticket> = [],
  billed: Map<Int, Int> = Map(),
}

fn replay(account: Account) -> Standing {
  var now = Standing {}
  for event in account.history {
    match event {
      :asked(total, step) => {
        now.requested = total
        while now.tickets.size < total - now.delivered { now.tickets.push((1, step)) }
        now.tickets.truncate(max(0, total - now.delivered))
      }
      :ran(run, planned, received) => {
        for i in 0..min(planned, now.tickets.size) {
          if now.tickets[i].0 == 1 { now.tickets[i] = (0, run) }
        }

        used = min(received, now.tickets.size)
        now.tickets.remove_range(0, used)
        now.billed[run] = used
        now.delivered += received
      }
    }
  }

  now
}

// What the technician enters for a run, apart from its counts.
data Deal { cents: Int, unassigned: Int, lab_pays_missing: Bool }

fn any_deal(edit dice: random.Rng) -> Deal {
  Deal {
    cents: dice.below(20_000),
    unassigned: dice.below(4),
    lab_pays_missing: dice.below(2) == 0,
  }
}

// A grant, and one way of typing it.
data Spelling { grant: Text, typed: Text }

fn any_grant(edit dice: random.Rng) -> Spelling {
  grant = ["", "ERC-1", "DFG 2 b", "dfg 2 b"][dice.below(4)]
  var typed = any_space(edit dice, at_least: 0)
  for c in grant.bytes {
    typed.add(if c == ' ' { any_space(edit dice, at_least: 1) } else { "{Char(c)}" })
  }

  Spelling { grant, typed: typed + any_space(edit dice, at_least: 0) }
}

fn any_space(edit dice: random.Rng, at_least: Int) -> Text {
  spaces = [" ", "\t", "\n", "\u{a0}", "\u{202f}", "\u{3000}"]
  List.filled_by(at_least + dice.below(2), _ => Text(spaces[dice.below(spaces.size)])).join("")
}

fn Deal.with_counts(self, received: List<Reads>) -> Figures {
  Figures {
    cost: Money.units(@cents),
    received,
    unassigned: @unassigned,
    lab_pays_missing: @lab_pays_missing,
  }
}

// A run's capacity and settings.
data Recipe { capacity: Int, controls: Int? = none, smallest: Int? = none, fair: Int? = none }

fn any_recipe(edit dice: random.Rng) -> Recipe {
  capacity = 1 + dice.below(25)
  controls = perhaps(edit dice, 0, min(4, capacity))
  smallest = perhaps(edit dice, 0, min(7, capacity - (controls else 0) + 1))
  Recipe { capacity, controls, smallest, fair: perhaps(edit dice, max(1, smallest else 0), 8) }
}

fn perhaps(edit dice: random.Rng, least: Int, choices: Int) -> Int? {
  if dice.below(3) == 0 { none } else { least + dice.below(choices) }
}

fn Recipe.settings(self) -> Settings {
  Settings {
    controls: @controls.map(it => Reads(it)),
    smallest_share: @smallest.map(it => Reads(it)),
    fair_share: @fair.map(it => Reads(it)),
  }
}

fn choice_of(setting: Int?) -> Choice {
  if setting is some(count) { :reads(count) } else { :off }
}

// What becomes of one waiting read in a draft.
data Fate { project: Int, is_behind: Bool, is_planned: Bool = false }

// Drafts a run one read at a time, and returns each one's fate in the order of the queue.
fn Recipe.fates(self, queue: [(Ticket, Int)]) -> List<Fate> {
  var fates = List<Fate>()
  for (ticket, project) in queue {
    number = 1 + fates.count(fate => fate.project == project)
    is_beyond = @fair is some(fair) and number > fair
    fates.push(Fate { project, is_behind: is_beyond and ticket.0 == 1 })
  }

  for index in List.filled_by(fates.size, i => i).sorted_by(i => fates[i].is_behind) {
    fates[index].is_planned = true
    if @pool(fates).sum(part => part.1 + part.2) + (@controls else 0) > @capacity {
      fates[index].is_planned = false
      break
    }
  }

  fates
}

// Each project that's in the run, with its plan and its top-up.
fn Recipe.pool(self, fates: [Fate]) -> List<(Int, Int, Int)> {
  var plans = Map<Int, Int>()
  for fate in fates {
    if fate.is_planned { plans.get_or_insert(fate.project, 0) += 1 }
  }

  plans.map((project, planned) => (project, planned, max(0, (@smallest else 0) - planned)))
}

// A line's planned reads are its first, and those that go behind are its last.
fn fates_in(project: Int, reads: Int, behind: Int, planned: Int) -> List<Fate> {
  List.filled_by(reads, i => Fate {
    project,
    is_behind: i >= reads - behind,
    is_planned: i < planned,
  })
}

// This tries far more queues than the scene below has time for.
test "a draft of any queue agrees with the model's" (seed: u16) {
  var dice = random.new(Int(seed))
  for _ in 0..20 {
    var entries = List<Entry>(), queue = List<(Ticket, Int)>()
    for step in 0..dice.below(9) {
      (project, reads, kind) = (1 + dice.below(4), 1 + dice.below(6), min(1, dice.below(3)))
      entries.push(Entry {
        project,
        reads,
        place: if kind == 0 { :shortfall(step) } else { :requested(turn_on(step)) },
      })

      queue.append(List.filled(reads, ((kind, step), project)))
    }

    recipe = any_recipe(edit dice)
    (drafted, fates) =
      (draft(entries, recipe.capacity, recipe.settings()), recipe.fates(queue.sorted()))
    expect drafted.slots.flat_map(
      it => fates_in(it.entry.project, it.entry.reads, it.behind, it.planned)
    ) == fates
    expect drafted.shares.map((project, reads) => (project, reads))
      == recipe.pool(fates).map(part => (part.0, part.1))
  }
}

// Project 1 is `accounts[0]`, and run 1 is `recipes[0]`, `pools[0]` and, once it's recorded,
// `deals[0]`.
data Lab {
  ann: TestClient,
  admin: TestClient,
  accounts: List<Account> = [],
  recipes: List<Recipe> = [],
  pools: List<List<(Int, Int, Int)>> = [],
  deals: List<Deal> = [],
  corrected: List<Int> = [],  // a run's number for each correction that it lists
}

fn Lab.is_sequencing(self) -> Bool { @accounts.any(account => account.on_machine > 0) }

// Each waiting read's ticket and project, from the front of the queue.
fn Lab.queue(self) -> List<(Ticket, Int)> {
  var waiting = List<(Ticket, Int)>()
  for index, account in @accounts {
    if account.is_held or account.is_archived { continue }
    tickets = replay(account).tickets
    for ticket in tickets[min(account.on_machine, tickets.size)..] {
      waiting.push((ticket, index + 1))
    }
  }

  waiting.sorted()
}

fn Lab.yield_of(self, run: Int) -> Int {
  @accounts.sum(account => {
    account.history.sum(event => if event is :ran(it, _, count) and it == run { count } else { 0 })
  })
}

fn Lab.cents_for(self, run: Int, billed: Int) -> Int {
  deal = @deals[run - 1]
  var priced = @yield_of(run) + deal.unassigned
  if deal.lab_pays_missing { priced = max(priced, @recipes[run - 1].capacity) }
  if billed == 0 { 0 } else { deal.cents * billed / priced }
}

fn Lab.add(edit self, total: Int, step: Int, spelling: Spelling) {
  _ = @ann.send(Server.projects.add(total, Details { name: "Bones", grant: spelling.typed }))
  @accounts.push(Account { history: [:asked(total, step)], grant: spelling.grant })
}

fn Lab.resize(edit self, index: Int, total: Int, step: Int) {
  standing = replay(@accounts[index])
  if @accounts[index].is_archived {
    expect resize_to(@ann, index + 1, total) fails e and e.message.contains("is archived")
  } else if @accounts[index].was_placed and total < standing.requested {
    expect resize_to(@ann, index + 1, total) fails e and e.message.contains("can't go below")
  } else {
    resize_to(@ann, index + 1, total)
    @accounts[index].history.push(:asked(total, step))
  }
}

fn Lab.place(edit self, recipe: Recipe) {
  queue = @queue()
  if queue.is_empty() { return }
  _ = place_run(@admin, recipe.capacity, Choices {
    controls: choice_of(recipe.controls),
    smallest_share: choice_of(recipe.smallest),
    fair_share: choice_of(recipe.fair),
  })

  pool = recipe.pool(recipe.fates(queue))
  for (project, planned, _) in pool {
    @accounts[project - 1].on_machine = planned
    @accounts[project - 1].was_placed = true
  }

  @recipes.push(recipe)
  @pools.push(pool)
}

fn Lab.take_back(edit self) {
  @admin.send(Server.runs.take_back(Seen.of(seen_basis(@admin, @recipes.size).value.run)))
  _ = (@recipes.pop(), @pools.pop())
  for edit account in @accounts { account.on_machine = 0 }
}

fn Lab.projects_in(self, run: Int) -> List<Int> {
  @admin.send(Server.runs.one(run)).shares.map(share => share.project.number)
}

// `counts` has what each project gets if it's in the run.
fn Lab.record(edit self, counts: [Reads], deal: Deal) {
  @deals.push(deal)
  run = @deals.size
  figures = deal.with_counts(@projects_in(run).map(it => counts[it - 1]))
  @admin.send(Server.results.record(seen_basis(@admin, run), figures))
  for index in 0..@accounts.size {
    planned = replace(edit @accounts[index].on_machine, 0)
    if planned > 0 {
      @accounts[index].history.push(:ran(run, planned, counts[index]))
      @accounts[index].billed_to.push(@accounts[index].grant)
    }
  }
}

// Adds each project's `changes` to its count in any recorded run.
fn Lab.correct(edit self, run: Int, changes: [Int]) {
  seen = seen_basis(@admin, run)
  var received = List<Reads>(), rebilled = Set<Int>()
  for project in @projects_in(run) {
    edit account = @accounts[project - 1]
    billed_before = replay(account).billed
    for edit event in account.history {
      if event is :ran(it, planned, count) and it == run {
        corrected = max(0, count + changes[project - 1])
        received.push(corrected)
        event = :ran(run, planned, corrected)
      }
    }

    if not replay(account).tickets.is_empty() { account.is_archived = false }
    for other, billed in replay(account).billed {
      if billed_before.get(other) != billed { rebilled.add(other) }
    }
  }

  if seen.value.saved?.received == received { return }
  @admin.send(Server.results.correct(seen, @deals[run - 1].with_counts(received), "A typo"))
  rebilled.add(run)
  @corrected.extend(rebilled.keys())
}

fn Lab.correct_deal(edit self, run: Int, deal: Deal) {
  if deal == @deals[run - 1] { return }
  seen = seen_basis(@admin, run)
  received = seen.value.saved?.received else panic("that run is recorded")
  @admin.send(Server.results.correct(seen, deal.with_counts(received), "A typo"))
  @deals[run - 1] = deal
  @corrected.push(run)
}

fn Lab.set_grant(edit self, index: Int, spelling: Spelling) {
  was = Details { name: "Bones", grant: @accounts[index].grant }
  change = Edit.of(was, Details { ..was, grant: spelling.typed })
  expect @ann.send(Server.projects.describe(index + 1, change)).grant == spelling.grant
  @accounts[index].grant = spelling.grant
}

// Moves one of the project's bills, if it has any.
fn Lab.move_bill(edit self, index: Int, which: Int, spelling: Spelling) {
  billed_runs = replay(@accounts[index]).billed.keys()
  if billed_runs.is_empty() { return }
  at = which % billed_runs.size
  seen = seen_bill(@admin, index + 1, billed_runs[at])
  moving = Server.grants.move_bill(seen, spelling.typed, "It had ended")
  if @accounts[index].billed_to[at] == spelling.grant {
    expect @admin.send(moving) fails e and e.message.contains("already on that grant")
  } else {
    @admin.send(moving)
    @accounts[index].billed_to[at] = spelling.grant
  }
}

fn Lab.hold_or_release(edit self, index: Int) {
  if @accounts[index].is_held {
    @admin.send(Server.holds.release(seen_hold(@admin, index + 1)))
    @accounts[index].is_held = false
  } else if not replay(@accounts[index]).tickets.is_empty() {
    @admin.send(Server.holds.hold(index + 1, "No library"))
    @accounts[index].is_held = true
  }
}

fn Lab.archive_or_restore(edit self, index: Int, step: Int) {
  standing = replay(@accounts[index])
  if @accounts[index].is_archived {
    @ann.send(Server.projects.restore(index + 1))
    @accounts[index].is_archived = false
    if not standing.tickets.is_empty() {
      @accounts[index].history = [:asked(standing.requested, step)]
    }
  } else if @accounts[index].was_placed and not standing.tickets.is_empty() {
    expect @ann.send(Server.projects.archive(index + 1)) fails e
      and e.message.contains("has been placed")
  } else {
    @ann.send(Server.projects.archive(index + 1))
    @accounts[index].is_archived = true
  }
}

fn Lab.compare(self) {
  next = @ann.send(Server.next_run.draft(none))
  shown = next.lines.flat_map(line => {
    short_since = if line.place is :shortfall(run) { run } else { 0 }
    List.filled(line.reads, (short_since, line.project.number))
  })

  expect shown
    == @queue().map(((ticket, project)) => (if ticket.0 == 0 { ticket.1 } else { 0 }, project))

  usual = @recipes.last() else Recipe { capacity: 400_000_000 }
  fates = usual.fates(@queue())
  expect next.plan.settings == usual.settings()
  expect next.lines.flat_map(it => fates_in(it.project.number, it.reads, it.behind, it.planned))
    == fates
  expect next.plan.shares.map(it => (it.project, Int(it.reads), it.top_up)) == usual.pool(fates)

  bills = @ann.send(Server.bills.list())
  archived = @ann.send(Server.projects.list(true))
  listed = (@ann.send(Server.projects.list()) + archived).sorted_by(it => it.number)
  expect listed.map(it => archived.has(it)) == @accounts.map(it => it.is_archived)
  for index, project in listed {
    standing = replay(@accounts[index])
    expect project.grant == @accounts[index].grant
    expect project.progress.delivered == standing.delivered
    expect project.progress.outstanding == standing.tickets.size

    own = bills.filter(bill => bill.project == index + 1).reversed()
    expect own.map(bill => (bill.run, bill.billed, bill.amount.units))
      == standing.billed.map((run, count) => (run, count, @cents_for(run, count)))
    expect own.map(bill => copy bill.grant) == @accounts[index].billed_to
    expect own.all(bill => @pools[bill.run - 1].has((index + 1, bill.planned, bill.top_up)))
    expect own.sum(bill => bill.billed) <= standing.requested
    expect @ann.send(Server.bills.of_project(index + 1)) == own
  }

  for run in @ann.send(Server.runs.list()) {
    charged = bills.filter(bill => bill.run == run.number).sum(bill => bill.amount.units)
    expect run.totals.map(it => (it.projects_pay.units, it.lab_pays.units))
      == @deals.get(run.number - 1).map(deal => (charged, deal.cents - charged))
    overview = @ann.send(Server.runs.one(run.number))
    expect overview.corrections.size == @corrected.count(it => it == run.number)
    expect overview.settings == @recipes[run.number - 1].settings()
    expect overview.shares.map(it => (it.project.number, it.planned, it.top_up))
      == @pools[run.number - 1]
  }
}

test "the queue, what's outstanding and the bills agree with a model" (seed: u16) with scenarios {
  set_time_limit(2m)
  play(() => {
    var lab = Lab { ann: joined("ann"), admin: signed_in("admin") }, dice = random.new(Int(seed))
    for step in 0..85 {
      wait(1s)

      // The model has no clock, so the order mustn't depend on what the server's does.
      move_clock([0s, 0s, -20s, -2h, 3h][dice.below(5)])
      if step < 4 {
        lab.add(1 + dice.below(12), step, any_grant(edit dice))
        continue
      }

      index = dice.below(4)
      match dice.below(17) {
        0..=2 => {
          total = replay(lab.accounts[index]).requested + dice.below(16) - 4
          lab.resize(index, max(1, total), step)
        }
        3..=4 => if not lab.deals.is_empty() {
          changes = List.filled_by(4, _ => dice.below(2) * (dice.below(21) - 8))
          lab.correct(1 + dice.below(lab.deals.size), changes)
        }
        5 => lab.hold_or_release(index)
        6 => if lab.is_sequencing() {
          lab.take_back()
        } else {
          kill()
          start([])
        }
        7 => if not lab.deals.is_empty() {
          lab.correct_deal(1 + dice.below(lab.deals.size), any_deal(edit dice))
        }
        8 => lab.set_grant(index, any_grant(edit dice))
        9 => lab.move_bill(index, dice.below(60), any_grant(edit dice))
        10..=11 => lab.archive_or_restore(index, step)
        else => if lab.is_sequencing() {
          lab.record(List.filled_by(4, _ => Reads(dice.below(8))), any_deal(edit dice))
        } else {
          lab.place(any_recipe(edit dice))
        }
      }

      lab.compare()
    }
  })
}
