// The frame around every screen.
import calls { CallError }
import icons { Icon }
import router
import widgets/dialog
import widgets/toasts
import widgets/tooltips
import ./state
import ./views/backup { BackupMenu, Notice }
import ./views/child
import ./views/clear_out
import ./views/clothes
import ./views/family
import ./views/garment { Garment }
import ./views/gathering
import ./views/gatherings
import ./views/home
import ./views/item
import ./views/log

// Apart from Undo, Redo and the backups menu, every screen saves by way of `state.change`.
claim never uses Storage.set except [state.change, state.undo, state.redo, state.replace_with]
claim never uses state.replace_with except [backup.switch_to]

pub view Layout(children: view()) {
  <div class="shell">
    <header>
      <a class="brand" href="/"><Garment kind={:sweater} color={:red}/>"Hand-Me-Downs"</a>
      <nav>
        <Tab href="/" section="" icon={icons.chart_no_axes_gantt} label="Plan"/>
        <Tab href="/gatherings" section="gatherings" icon={icons.party_popper} label="Gatherings"/>
        <Tab href="/clothes" section="clothes" icon={icons.shirt} label="Clothes"/>
        <Tab href="/family" section="family" icon={icons.users} label="Family"/>
        <Tab href="/handovers" section="handovers" icon={icons.scroll_text} label="Handovers"/>
      </nav>
      <div class="row tools">
        <button
          class="ghost icon"
          aria-label="Undo"
          data-tip="Undo"
          disabled={not state.can_undo}
          on.click={state.undo()}
        >
          <Icon name={icons.undo_2}/>
        </button>
        <button
          class="ghost icon"
          aria-label="Redo"
          data-tip="Redo"
          disabled={not state.can_redo}
          on.click={state.redo()}
        >
          <Icon name={icons.redo_2}/>
        </button>
        <BackupMenu/>
      </div>
    </header>
    <main class="flow">
      <Notice/>
      children()
    </main>
    <dialog.ConfirmDialog/>
    <toasts.ToastList/>
    <tooltips.Tooltips/>
  </div>
}

view Tab(href: Href, section: Str, icon: icons.Drawing, label: Str) {
  <a href={href} aria-current={if (router.segments().first() else "") == section { "page" }}>
    <Icon name={icon}/>{label}
  </a>
}

view NoSuchPage(error: CallError) at else in Layout {
  <title>"Not found"</title>
  <h1>{error.message}</h1>
  <p><a href="/">"Back to the plan"</a></p>
}
