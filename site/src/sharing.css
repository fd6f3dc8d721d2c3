.by-hand { width: min(94vw, 540px) }
textarea { font-family: ui-monospace, monospace; word-break: break-all; resize: none }
