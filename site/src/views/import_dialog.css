.vast { width: min(70rem, 100vw - 1.5rem); max-width: none }
.sources, .feet { display: grid; grid-template-columns: repeat(auto-fit, minmax(min(16rem, 100%), 1fr)); gap: 1rem }
.source { display: grid; grid-template: 1fr auto auto / minmax(0, 1fr); gap: 0.5rem; margin: 0; padding: 0; border: 0 }
.source p { margin: 0 }
.source small { display: block }
.source .small { justify-self: start }
textarea { height: 12rem; font: 0.75rem ui-monospace, monospace; white-space: pre; field-sizing: fixed }
.summary .total-row { margin: 0.5rem 0 0; font-size: 0.875rem }
.summary ul { display: block; max-height: 8rem; margin: 0.5rem 0 0; overflow-y: auto; list-style: none; font-size: 0.8125rem }
.foot { max-height: 12rem; margin-top: 0.75rem; overflow-y: auto; font-size: 0.8125rem }
.foot h3 { margin: 0; font-size: inherit }
.foot p { margin: 0 }
