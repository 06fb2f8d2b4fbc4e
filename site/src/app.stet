// The page's frame.
import widgets/tooltips
import ./views/desk { Desk }
import ./words
import ./work

view Page() {
  <div class="app">
    <header class="top dark">
      <div class="name">
        <img src="/icon.svg" alt=""/>
        <div>
          <strong>"Doubtful Scale Tickets"</strong>
          if work.records.days() is some((first, last)) {
            <small class="period">
              "{words.days_with_year(first, last)} · {words.count(work.records.tickets.size, "ticket")}"
            </small>
          }
        </div>
      </div>
    </header>
    <main><Desk/></main>
    <tooltips.Tooltips delay={100ms}/>
  </div>
}
