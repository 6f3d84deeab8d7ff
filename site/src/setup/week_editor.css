button.period:enabled:hover { outline: 2px solid var(--ring); outline-offset: -2px }
button.period[aria-pressed=true] { box-shadow: inset 0 0 0 2px var(--ink) }
button.period:disabled { opacity: 0.8; background-image: var(--hatching) }
