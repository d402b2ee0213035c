.floor { display: block; width: 100%; flex: 1 1 auto; min-height: 0; user-select: none }

.rug {
  fill: var(--rug);
  stroke: var(--rug-edge);
  stroke-width: 1.3;
  stroke-dasharray: 4 3.5;
  stroke-linecap: round;
}
.tag rect { fill: var(--fact-tint) }
.tag text { fill: var(--fact-ink); font-size: 12px; font-weight: 600; text-anchor: middle }

.figure { cursor: pointer }
.name-flag { fill: var(--foreground); pointer-events: none }
.name-flag text { fill: var(--background); font-size: 11px; font-weight: 600; text-anchor: middle }
.wash { flood-color: var(--floor); flood-opacity: 0.55 }
.pin circle { fill: #fff; stroke: #8a7a66; stroke-width: 0.6 }
.pin text { font-size: 9.5px; text-anchor: middle }

@media (prefers-reduced-motion: no-preference) {
  .figure, .name-flag {
    transition: transform 0.7s cubic-bezier(0.5, 0, 0.2, 1) calc(var(--turn) * 2ms);
  }
  :global(.verdict.is-success) ~ .floor .figure {
    animation: hop 0.4s calc(0.9s + var(--turn) * 9ms) 2;
  }
  .huddle { animation: unroll 0.35s 0.3s backwards }
}

@keyframes hop {
  50% { translate: 0 -7px }
}

@keyframes unroll {
  from { opacity: 0 }
}
