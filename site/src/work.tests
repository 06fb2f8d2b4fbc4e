// The proofs stop at the lists of decisions. This checks that the page saves and shows those lists.
import random
import test_tabs { BrowserTab, css, open_tab }
import ./pages {
  accept_ticket, amend, charges, file_of, line, march, open_case, open_month, queued, void,
}

with test_tabs

// The three cases in the page tests' month, and how each is settled.
table Job | vehicle: Str | button: Str         | entry: Str {
  reprice | "T-10"       | "Reprice 2 tickets" | "Set T-10 to 33,000 lb from Mar 4 on"
  pair    | "P-7"        | "Pair with exit 7"  | "Paired ticket 6 with exit 7"
  accept  | "Z-1"        | "Accept the ticket" | "Accepted ticket 8"
}

// The month again, with a small change to one of the job's records.
fn edition(changed: Job?) -> Text {
  match changed else return march {
    :reprice => march.replace("Trash,45000", "Brush,45000")
    :pair => march.replace("12:30", "12:31")
    :accept => march.replace("Trash,19000", "Brush,19000")
  }
}

// `toggle` settles a job, or takes that back if it's settled.
type Step = toggle(Job) | load_file(Job?) | undo | redo | reload | switch_tab

type State { changed: Job? = none, done: List<Job> = [] }
type Trail { past: List<State> = [], future: List<State> = [] }

// This runs in Chromium, which is too slow for many runs. So there's one long one, in which each
// round has every kind of step in another order.
fn walk() -> List<Step> {
  var rng = random.new(1), planned = List<Step>()
  for changed in [none, some(Job.pair), some(Job.pair), some(Job.accept), none, some(Job.reprice)] {
    var round = Job.all.map(job => Step.toggle(job))
    round += [:load_file(changed), :undo, :reload, :switch_tab]
    rng.shuffle(edit round)
    planned += round + [:undo, :undo, :redo]
  }

  planned
}

test "the page agrees with a plain list, as two tabs decide, take back, load and undo" {
  set_time_limit(180s)
  tabs = [open_month(), open_tab("/")]
  var state = State {}, trails = [Trail {}, Trail {}], active = 0
  for count, step in walk() {
    (tab, before) = (tabs[active], copy state)
    edit trail = trails[active]
    expect tab.is_disabled("Undo") == trail.past.is_empty()
    expect tab.is_disabled("Redo") == trail.future.is_empty()
    match step {
      :toggle(job) => toggle(tab, job, edit state)
      :load_file(changed) => load_file(tab, "{count}.csv", changed, edit state)
      :undo => {
        state = trail.past.pop() else continue
        trail.future.push(before)
        tab.click("Undo")
      }
      :redo => {
        state = trail.future.pop() else continue
        trail.past.push(before)
        tab.click("Redo")
      }
      :reload => {
        trail = Trail {}
        tab.reload()
      }
      :switch_tab => active = 1 - active
    }

    if step is :toggle(_) | :load_file(_) {
      trails[active] = Trail { past: trails[active].past + [before] }
    }

    if step is not :reload | :switch_tab { trails[1 - active] = Trail {} }
    expect_shown(tabs[active], state)
  }
}

fn toggle(tab: BrowserTab, job: Job, edit state: State) {
  if state.done.has(job) {
    state.done.retain(it => it != job)
    tab.click("Decisions")
    tab.click("Take back: {job.entry}")
  } else {
    state.done.push(job)
    open_case(tab, job.vehicle)
    if job == :accept { tab.click("Accept") }
    tab.click(job.button)
  }
}

fn load_file(tab: BrowserTab, name: Str, changed: Job?, edit state: State) {
  if changed != state.changed {
    state = State { changed, done: state.done.filter(it => changed != it and state.changed != it) }
  }

  tab.click("Load tickets")
  tab.add_file(name, "text/csv", edition(changed))
  tab.type(css("input[type=file]"), name)
  tab.click("Load 7 tickets")
}

fn expect_shown(tab: BrowserTab, state: State) {
  tab.click("Decisions")
  expect tab.texts(css(".decisions strong")) == state.done.reversed().map(job => Text(job.entry))

  var balances = List<Text>()
  if state.done.has(:reprice) { balances += ["Credit due", "$165.00"] }
  if state.done.has(:pair) { balances += ["To invoice", "$240.00"] }
  tab.click("Corrections")
  expect tab.texts(css(".balance > *")) == balances

  tab.click(css(".screens [role=tab]:nth-child(1)"))
  expect queued(tab) == Job.all.filter(job => not state.done.has(job)).map(job => Text(job.vehicle))
}

test "a form that's open in one tab follows what another amends and voids" {
  tab = open_month(text: file_of([line(1, loaded: "420000")]))
  other = open_tab("/")
  tab.type("Loaded weight, lb", "44000")
  amend(other, 1, "240000")
  expect tab.value("Loaded weight, lb") == "240000"
  void(other, 1)
  expect tab.count(css("form")) == 0 and charges(tab) == ["1 $0.00 Void"]
}

test "two tabs share their decisions, and neither can undo the other's" {
  first = open_month()
  second = open_tab("/")
  open_case(second, "Z-1")
  open_case(first, "P-7")
  first.click("Pair with exit 7")
  accept_ticket(second)
  expect queued(first) == ["T-10"] and queued(second) == ["T-10"]
  expect first.is_disabled("Undo") and second.is_enabled("Undo")
}
