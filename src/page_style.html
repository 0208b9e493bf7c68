<style>
  body { font: 15px/1.5 system-ui, sans-serif; color: #1f2328; max-width: 60rem; margin: 2rem auto; padding: 0 1rem; }
  h1 { margin: 0; }
  h2 { font-size: 1.15rem; margin: 1.75rem 0 .4rem; }
  .note { color: #59636e; font-size: .9rem; font-weight: normal; margin: 0; }
  .warning { background: #ffebe9; border-left: 4px solid #cf222e; padding: .5rem .75rem; }
  table { border-collapse: collapse; width: 100%; }
  td { border-top: 1px solid #d1d9e0; padding: .35rem .75rem .35rem 0; vertical-align: top; }
  td:nth-child(-n+2) { white-space: nowrap; width: 6rem; }
  li { overflow-wrap: anywhere; }
  b { border-radius: 1rem; font-size: .85rem; padding: .1rem .6rem; }
  .waiting { background: #fff1b8; color: #6b4a00; }
  .ready, .running { background: #ddf4ff; color: #0550ae; }
  .failed { background: #cf222e; color: #fff; }
  .done { background: #dafbe1; color: #116329; }
</style>
