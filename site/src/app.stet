// The frame around every screen.
import calls { CallError }
import icons { Icon }
import router
import widgets/tooltips
import ./views/garment { Garment }
import ./views/home

pub view Layout(children: view()) {
  <div class="shell">
    <header>
      <a class="brand" href="/"><Garment kind={:sweater} color={:red}/>"Hand-Me-Downs"</a>
      <nav>
        <Tab href="/" section="" icon={icons.chart_no_axes_gantt} label="Plan"/>
      </nav>
    </header>
    <main class="flow">children()</main>
    <tooltips.Tooltips/>
  </div>
}

view Tab(href: Href, section: Str, icon: icons.Drawing, label: Str) {
  <a href={href} aria-current={if (router.segments().first() else "") == section { "page" }}>
    <Icon name={icon}/>{label}
  </a>
}

view NoSuchPage(error: CallError) at else in Layout {
  <title>"Not found"</title>
  <h1>{error.message}</h1>
  <p><a href="/">"Back to the plan"</a></p>
}
