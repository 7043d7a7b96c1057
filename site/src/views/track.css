.track { position: relative; height: 100%; min-height: 2.25rem }
.new-year { position: absolute; inset-block: 0; border-left: 1px solid var(--thread) }
.bar { position: absolute; box-sizing: border-box }

.ruler { display: flex; padding-top: 1.3rem; container-type: inline-size }
.ruler span { position: relative; flex: 1; min-width: 0; text-align: center }
.ruler b { position: absolute; bottom: 100%; left: 0.2rem; font-size: 0.85rem }
.ruler small { color: var(--muted-foreground); font-size: 0.68rem }
.ruler.crowded small { display: none }
@container (width < 30rem) {
  .ruler small { font-size: 0.5rem }
  .ruler b { font-size: 0.72rem }
}
