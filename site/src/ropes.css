.ropes { position: absolute; inset: 0; user-select: none }

.rope {
  position: absolute;
  display: flex;
  align-items: end;
  justify-content: center;
  width: 17.5%;
  height: 21.5%;
  padding-bottom: 1.4cqw;
  border-radius: 2cqw;
  background: none;
  translate: -50% -50%;
}

.rope:hover { background: #ffffff38 }
.holding .rope { outline: 2px dashed #ffffffd0; outline-offset: -2px }
.rope.aimed-at, .rope[aria-pressed=true], .holding .rope:hover { background: #ffe9a840; box-shadow: inset 0 0 0 4px #f5c542 }
.holding .rope:focus-visible { outline: 3px solid #3a2f3d }

.plate { padding: 0.1em 0.55em; border-radius: 1em; background: #fffaf0; color: #3a2f3d; font-size: max(10px, 2.05cqw); line-height: 1.3; white-space: nowrap }
.plate.over { background: #c5221f; color: white }
.plate.vacant { background: #fffaf080 }

/* The status has room for two lines, so that the list doesn't jump when it changes. */
.roster-head { display: flex; flex-wrap: wrap; align-items: center; gap: 4px 8px; min-height: 40px }
.roster-head p { display: flex; flex: 1 1 220px; align-items: center; min-height: 2lh; margin: 0; font-size: 13px; line-height: 1.3; outline: none }
.roster-head div { display: flex; gap: 8px }

.legend { margin: 4px 31px 0 0; font-size: 11px; text-align: right }
.roster { margin: 0; padding: 0; font-size: 13px; list-style: none; user-select: none }
.roster li { display: flex; align-items: center; height: 38px; margin: 0; border-radius: 6px }
.roster .ends-family { box-shadow: 0 1px 0 var(--border) }
.roster .held { background: var(--selected) }
.roster .icon:disabled { visibility: hidden }

.pick { display: grid; flex: 1; grid-template-columns: 26px 66px 58px 1fr 96px; align-items: center; gap: 6px; height: 100%; padding: 0 3px; background: none; text-align: left; cursor: grab }
.pick:disabled { cursor: default }
.pick small { display: block; color: var(--muted-foreground); font-size: 11px; line-height: 1 }
.nestling { grid-column: 3 / -1 }
.pounds { font-variant-numeric: tabular-nums; text-align: right }

.bar { height: 10px; overflow: hidden; border-radius: 5px; background: var(--accent) }
.bar i { display: block; height: 100%; background: var(--success-mark); transition: width 0.2s }
.bar .over { background: var(--destructive-fill) }

.ghost-goose { position: fixed; z-index: 10; pointer-events: none; translate: -50% -50% }
.ghost-goose :global(.portrait) { width: 48px; height: 48px; background: white; box-shadow: 0 4px 10px #0005 }

@media (max-width: 640px) {
  .rope { padding-bottom: 0 }
  .plate { border-radius: 0.6em; line-height: 1.05; text-align: center }
  .plate b { display: block }
  .pick { grid-template-columns: 26px 60px 52px 1fr 88px; gap: 4px }
}
