.help { width: min(36rem, 100% - 2rem) }
h2 { outline: none }
b { color: var(--meter) }
.help.help p { color: inherit }
