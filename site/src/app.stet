// The page's frame.
import icons { Icon }
import widgets/tabs
import widgets/toasts
import widgets/tooltips
import ./explain
import ./place { Screen }
import ./views/decisions { Decisions }
import ./views/desk { Desk }
import ./views/fleet { Fleet }
import ./views/keys { KeysDialog }
import ./views/loading { LoadDialog }
import ./views/statements { Statements }
import ./views/ticket_tables { AllTickets }
import ./words
import ./work

view Page() {
  <div class="app" on.keydown={keys.press(event)}>
    <header class="top dark"><Name/><Screens/><Tools/></header>
    <Notice/>
    <main key={place.screen}>
      <tabs.Panel id="screens" class="panel">
        match place.screen {
          :queue => <Desk/>
          :vehicles => <Fleet/>
          :tickets => <AllTickets/>
          :decisions => <Decisions/>
          :corrections => <Statements/>
        }
      </tabs.Panel>
    </main>
    <LoadDialog/>
    <KeysDialog/>
    <toasts.ToastList/>
    <tooltips.Tooltips delay={100ms}/>
  </div>
}

view Name() {
  <div class="name">
    <img src="/icon.svg" alt=""/>
    <div>
      <strong>"Doubtful Scale Tickets"</strong>
      <small class="period">
        "{work.period} · {words.count(work.records.tickets.size, "ticket")}"
      </small>
    </div>
  </div>
}

view Screens() {
  <tabs.Tabs
    id="screens"
    class="screens"
    aria-label="Screens"
    items={Screen.all}
    selected={place.screen}
    on.select={place.show(value)}
  >
    view label(screen) {
      <span>{screen.label}</span>
      if screen == :queue and not work.queue.is_empty() {
        <span class="waiting">{work.queue.size}</span>
      }
    }
  </tabs.Tabs>
}

view Tools() {
  <div class="tools">
    <button
      class="ghost icon wide-only"
      aria-label="Shortcuts"
      data-tip="Shortcuts"
      on.click={keys.show_help()}
    >
      <Icon name={icons.keyboard}/>
    </button>
    <button
      class="ghost icon"
      aria-label="Undo"
      data-tip="Undo"
      disabled={not work.can_undo}
      on.click={place.undo()}
    >
      <Icon name={icons.undo_2}/>
    </button>
    <button
      class="ghost icon"
      aria-label="Redo"
      data-tip="Redo"
      disabled={not work.can_redo}
      on.click={work.step_forward()}
    >
      <Icon name={icons.redo_2}/>
    </button>
    <button class="lit" aria-label="Load tickets" on.click={loading.begin()}>
      <Icon name={icons.upload}/><span class="wide-only">"Load tickets"</span>
    </button>
  </div>
}

view Notice() {
  for notice in explain.dropped(work.dropped) {
    <p class="notice danger" role="alert">{notice}</p>
  }
  if work.is_unsaved {
    <p class="notice danger" role="alert">
      "This browser couldn't save your work. Download your corrections before you leave."
    </p>
  } else if work.is_damaged {
    <p class="notice danger" role="alert">
      "The work that was saved in this browser can't be read. Load your tickets again."
    </p>
  } else if work.is_sample {
    <p class="notice">
      <strong>"This is a made-up month. "</strong>
      "A landfill bills each truck's loaded weight minus its empty weight, and these tickets look wrong. Settle them, or load your own."
    </p>
  }
}
