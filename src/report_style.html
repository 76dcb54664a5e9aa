<style>
  body { font: 15px/1.45 system-ui, sans-serif; max-width: 64em; margin: 2em auto; padding: 0 1em }
  table { border-collapse: collapse; margin-bottom: 1em }
  th, td { border: 1px solid #bbb; padding: .25em .6em; text-align: left; vertical-align: top }
  th { background: #eee }
  bdi { font-family: ui-monospace, monospace; white-space: pre-wrap }
</style>
