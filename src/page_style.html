<style>
  @page { size: landscape; margin: 12mm }
  body { font-family: sans-serif; max-width: 70em; margin: auto }
  svg { width: 100%; max-height: 75vh }
  th, td { padding: 0.2em 0.8em; border-bottom: 1px solid #bbb; text-align: right }
  th:nth-child(2), td:nth-child(2) { text-align: left }
  table { border-collapse: collapse }
  .warning { color: #c00; font-weight: bold }
</style>
