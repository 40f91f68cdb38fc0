.person { --habit: var(--ink); stroke-linecap: round; stroke-linejoin: round }
.person.eager { --habit: var(--alarm) }
text { text-anchor: middle; dominant-baseline: central; font-weight: 700; fill: var(--ink) }

.frame { fill: white; stroke: var(--habit); stroke-width: 3; transition: fill 0.15s }
.typing .frame { fill: var(--typing) }
.resting .frame { fill: #dcdbe6 }

.face { stroke: var(--ink); stroke-width: 2; transition: opacity 0.15s, rotate 0.3s }
.typing .face { animation: hammer 0.24s infinite alternate }
.resting .face { opacity: 0.6; rotate: 12deg }
.glasses { fill: #fff8 }
.eyes { stroke-width: 5 }
.lids, .mouth { fill: none; stroke-width: 2.4 }
.typing .mouth { fill: #7a2230 }

.tag { fill: white; stroke: var(--habit); stroke-width: 2 }
.habit-tab { fill: var(--habit) }
.name { font-size: 17px; white-space: pre }
.habit { font-size: 17px; fill: white }
.snore { font-size: 24px; font-style: italic; stroke: white; stroke-width: 5; paint-order: stroke }

.unread { transform-origin: 38px -38px; animation: pop 0.2s }
.unread circle { fill: #6b6980; stroke: white; stroke-width: 3 }
.typing .unread circle { fill: var(--alarm) }
.unread text { font-size: 21px; fill: white }

.bubble path { fill: white; stroke: var(--ink); stroke-width: 2 }
.bubble circle { fill: var(--ink); animation: blink 0.5s infinite alternate }
.bubble circle:nth-of-type(2) { animation-delay: 0.17s }
.bubble circle:nth-of-type(3) { animation-delay: 0.34s }

@keyframes hammer { to { translate: 0 1.5px } }
@keyframes blink { to { opacity: 0.2 } }
@keyframes pop { from { scale: 0.3 } 70% { scale: 1.25 } }
