// Loading a file of tickets. The clerk sees what's in it before it replaces the month that she has.
import icons { Icon }
import uploads
import widgets/dialog
import ../explain
import ../place
import ../rules/carryover { Carryover }
import ../rules/ticket_file { Column, Reading, SkippedLine, read_tickets }
import ../sample
import ../words
import ../work

// A browser keeps about 5 MB for a site, and the decisions need some of that.
const largest_file = 4_000_000

type Stage =
  | closed
  | choosing
  | refused(name: Text, reason: Text, skipped: List<SkippedLine>)
  | ready(name: Text, text: Text, reading: Reading)

var stage = Stage.closed

pub fn begin() { @stage = :choosing }

fn close() {
  examine.stop()
  @stage = :closed
}

pub action examine(files: List<File>) {
  restart if running

  file = files.first() else return
  name = Files.name(file)
  if Files.size(file) > largest_file {
    @stage = :refused(name, "It's over 4 MB, which is more than this browser can keep.", [])
  } else if await Files.read_text(file) is some(text) {
    @stage = stage_for(name, text)
  } else {
    @stage = :refused(name, "It isn't UTF-8 text. In a spreadsheet, save it as “CSV UTF-8”.", [])
  }
}

fn stage_for(name: Str, text: Str) -> Stage {
  reading = read_tickets(text) catch problem { return :refused(name, problem.reason, []) }
  if reading.month.tickets.is_empty() {
    return :refused(name, "It has no tickets that can be read.", reading.skipped)
  }

  :ready(name, text, reading)
}

pub view LoadDialog() {
  if @stage is :closed { return }
  <dialog.Dialog aria-label="Load tickets" class="loading" on.close={close()}>
    <div class="stack">
      <h2>"Load a month of tickets"</h2>
      if @stage is :refused(name, reason, skipped) {
        <p class="alert danger" role="alert">"{name} can't be loaded. {reason}"</p>
        <SkippedLines skipped={skipped}/>
      }
      if @stage is :ready(name, text, reading) {
        <Preview name={name} text={text} reading={reading}/>
      } else {
        <Chooser/>
      }
    </div>
  </dialog.Dialog>
}

view Chooser() {
  <uploads.DropZone class="empty" on.files={examine(value)}>
    <uploads.FileButton
      class="primary"
      accept=".csv,.tsv,.txt"
      multiple={false}
      on.files={examine(value)}
    >
      <Icon name={icons.upload}/>"Choose a CSV file"
    </uploads.FileButton>
    <p>"Or drop it here. It never leaves this browser."</p>
  </uploads.DropZone>
  <dl class="format">
    for column in Column.all {
      <dt><code>{column.name}</code></dt>
      <dd>
        {column.holds} if not column.is_required { " (optional)" }
      </dd>
    }
  </dl>
  <p class="muted">
    "Leave out a weight that wasn't taken. A line with only a weight out is a stray exit."
  </p>
  <footer class="row">
    <button on.click={@stage = stage_for(sample.name, sample.text())}>"Use the sample"</button>
    <button on.click={Files.download(Files.from_bytes(sample.name, "text/csv", sample.text()))}>
      "Download the sample"
    </button>
    <button class="end" on.click={close()}>"Cancel"</button>
  </footer>
}

view Preview(name: Str, text: Str, reading: Reading) {
  live carryover = Carryover(work.current, Frozen.of(reading.month))
  live kept = @carryover.kept_count()
  live lost = @carryover.lost

  fn load() {
    work.load(name, text, @carryover)
    place.return_to_queue()
    close()
  }

  if reading.month.days() is some((first, last)) {
    <p>"{name} covers {words.days_with_year(first, last)}."</p>
  }
  <dl class="stats">
    <div><dt>"Tickets"</dt><dd>{words.number(reading.month.tickets.size)}</dd></div>
    <div><dt>"Vehicles"</dt><dd>{words.number(reading.month.visits.size)}</dd></div>
    <div><dt>"Stray exits"</dt><dd>{words.number(reading.month.strays.size)}</dd></div>
  </dl>
  <SkippedLines skipped={reading.skipped}/>
  <p class="replacing" class.danger={not @lost.is_empty()}>
    "It replaces {work.file_name}."
    if @kept > 0 {
      " You keep {words.count(@kept, "decision")} about tickets that are in both."
    }
    if not @lost.is_empty() {
      " You lose {words.count(@lost.size, "decision")}, so download any corrections that you need first."
    }
  </p>
  if not @lost.is_empty() {
    <details class="lost" open={@lost.size <= 5}>
      <summary>"What you lose"</summary>
      <ul>
        for index, decision in @lost key index row_height 22 {
          <li>{explain.decision(decision, work.records.value)}</li>
        }
      </ul>
    </details>
  }
  <footer class="row">
    <button class="end" on.click={close()}>"Cancel"</button>
    <button class="primary" autofocus on.click={load()}>
      "Load {words.count(reading.month.tickets.size, "ticket")}"
    </button>
  </footer>
}

pub view SkippedLines(skipped: List<SkippedLine>) {
  if skipped.is_empty() { return }
  <details class="skipped" open={skipped.size <= 5}>
    <summary>
      "Left out: {words.count(skipped.size, "line")} of the file that couldn't be used"
    </summary>
    <ul>
      for line in skipped row_height 22 { <li>"Line {line.line}: {line.reason}"</li> }
    </ul>
  </details>
}
