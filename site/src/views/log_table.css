.why { white-space: normal }
.why strong { margin-right: 0.5rem; font-weight: 600; white-space: nowrap }
.why span { display: inline-block }
.why span:only-child { white-space: nowrap }
.actions { display: flex; gap: 0.4rem }
