<style>
  body { max-width: 62rem; margin: 2rem auto; padding: 0 1rem; color: #1c1a17; font: 14px/1.45 system-ui, sans-serif }
  h1, h2, .signature { font-family: Georgia, serif }
  h2 { margin-top: 2rem; break-after: avoid }
  .signature { padding: 0.75rem 1rem; border: 2px solid #17635a; font-size: 1.2rem; font-style: italic }
  table { width: 100%; border-collapse: collapse }
  tr { break-inside: avoid }
  th, td { padding: 0.35rem 0.75rem 0.35rem 0; border-bottom: 1px solid #ddd8cd; text-align: left; vertical-align: top }
  small { display: block; color: #666057 }
</style>
